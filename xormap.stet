// A map keyed by bit vectors that answers for any exclusive-or of its keys.
//
// Knowing the values of two keys gives the value of their exclusive-or. The map finds which of its
// entries combine to a key by Gauss-Jordan elimination. That only involves keys, so each value is
// stored once, as it was given, and values are combined only when an answer is wanted.

pub module

import bitset { BitSet }
import ./echelon { Echelon }

// A key is the set of the positions of its 1 bits, so `Bits.of([0, 2])` is binary 101.
pub type Bits = BitSet

// Names an entry. A map numbers its entries from 0 as it stores them, and never reuses a number.
pub type Id = distinct Int

pub data Entry { key: Bits, value: List<u8> }

// A value, and the entries whose exclusive-or gives it, oldest first.
pub data Answer { value: List<u8>, sources: List<Id> }

// The value of the key that has only this bit.
pub data KnownBit { bit: Size, value: List<u8> }

pub type Insertion =
  // The key had no answer. The entry is stored, and these single bits, in ascending order, have
  // just become known.
  | new(Id, List<KnownBit>)
  // The key already had this value. The entry is stored, and can stand in for one that's removed.
  | redundant(Id)
  // The key has the other value that's in this answer. Nothing is stored.
  | contradictory(Answer)

pub data WrongValueSize { expected: Size, actual: Size }

WrongValueSize is Shown {
  fn text(self) -> Text {
    "the value's size is {@actual}, and the map's value size is {@expected}"
  }
}

pub type XorMap {
  pub readonly value_size: Size,
  entries: Map<Id, Entry>,
  next_id: Id,
  // The entries that answers cite, whose keys are independent. A position here is called a slot,
  // and is reused after a removal, so that sets of slots don't grow as ids do.
  basis: List<Id?>,
  // The other entries, each with the slots of those that combine to it.
  spares: Map<Id, BitSet>,
  echelon: Echelon,
}

// Returns an empty map, each of whose values will have this many bytes.
pub fn XorMap.new(value_size: Size) -> XorMap {
  XorMap {
    value_size,
    entries: Map(),
    next_id: 0,
    basis: [],
    spares: Map(),
    echelon: Echelon.new(),
  }
}

// Returns the number of entries, including the redundant ones.
pub fn XorMap.size(self) -> Size { @entries.size }

// Returns the number of independent entries. The map has answers for 2^rank keys.
pub fn XorMap.rank(self) -> Size { @echelon.rows.size }

// Returns the ids of all the entries, oldest first.
pub fn XorMap.ids(self) -> List<Id> { @entries.keys().sorted() }

// Returns an entry as it was inserted, or none if it isn't in the map.
pub fn XorMap.entry(self, id: Id) -> read Entry? { @entries.get(id) }

// Returns the value that the entries imply for a key, or none if no combination of them gives it.
pub fn XorMap.get(self, key: Bits) -> Answer? {
  rest = @echelon.reduce(key)
  if rest.first_bit() is none { @answer(rest.slots) } else { none }
}

// Returns every single bit whose value is known, in ascending order.
pub fn XorMap.known_bits(self) -> List<KnownBit> { @known(@echelon.solved_bits()) }

// Stores an entry, unless it contradicts those that are already stored.
pub fn XorMap.insert(edit self, key: Bits, value: [u8]) -> Insertion fails WrongValueSize {
  if value.size != @value_size {
    fail WrongValueSize { expected: @value_size, actual: value.size }
  }

  var rest = @echelon.reduce(key)
  if rest.first_bit() is some(pivot) {
    id = @store(key, value)
    rest.slots.add(occupy_slot(edit @basis, id))
    solved = @echelon.add(pivot, rest)
    return :new(id, @known(solved))
  }

  implied = @answer(rest.slots)
  if implied.value != value { return :contradictory(implied) }
  id = @store(key, value)
  @spares[id] = rest.slots
  :redundant(id)
}

// Takes an entry out and returns it, or returns none if it isn't in the map. Whatever follows from
// the other entries is still found.
pub fn XorMap.remove(edit self, id: Id) -> Entry? {
  entry = try @entries.swap_remove(id)
  if @spares.swap_remove(id) is not none { return entry }

  slot = @basis.find(id) else panic("an entry that isn't a spare has a slot")
  if newest_spare_using(@spares, slot) is some(heir) {
    @promote(heir, slot)
  } else {
    @basis[slot] = none
    @echelon.drop_slot(slot)
  }

  entry
}

// Gives a slot to a spare that used it. The slot's old entry is the exclusive-or of the spare and
// the spare's other sources, so whatever cited it now cites those as well.
fn XorMap.promote(edit self, heir: Id, slot: Size) {
  var others = @spares.swap_remove(heir) else panic("the heir is a spare")
  others.remove(slot)
  @basis[slot] = heir
  @echelon.substitute(slot, others)
  for _, edit slots in @spares {
    if slots.has(slot) { slots.toggle_all(others) }
  }
}

// Any spare that uses the slot could take it. The newest suits callers who remove their oldest
// entries, since it puts off the next of these searches for longest.
fn newest_spare_using(spares: Map<Id, BitSet>, slot: Size) -> Id? {
  spares.filter_map((id, slots) => if slots.has(slot) { id } else { none }).max()
}

fn occupy_slot(edit basis: List<Id?>, id: Id) -> Size {
  if basis.find(none) is some(slot) {
    basis[slot] = id
    return slot
  }

  basis.push(id)
  basis.size - 1
}

fn XorMap.store(edit self, key: Bits, value: [u8]) -> Id {
  id = @next_id
  @next_id += 1
  @entries[id] = Entry { key, value }
  id
}

fn XorMap.answer(self, slots: BitSet) -> Answer {
  var sources = slots.list().map(slot => @basis[slot] else panic("a cited slot is occupied"))
  sources.sort()
  Answer { value: @combine_values(sources), sources }
}

fn XorMap.known(self, solved: [Size]) -> List<KnownBit> {
  solved.sorted().map(bit => KnownBit { bit, value: @answer(@echelon.rows[bit].slots).value })
}

fn XorMap.combine_values(self, ids: [Id]) -> List<u8> {
  var value = List.filled(@value_size, u8(0))
  for id in ids { xor_bytes(edit value, @entries[id].value) }
  value
}

simd fn xor_bytes(edit target: [u8], other: [u8]) {
  require other.size == target.size

  for at in 0..target.size { target[at] ^= other[at] }
}
