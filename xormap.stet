// A map keyed by bit vectors that answers for any exclusive-or of its keys.
//
// Knowing the values of two keys gives the value of their exclusive-or. The map finds which of its
// entries combine to a key by Gauss-Jordan elimination. That only involves keys, so each value is
// stored once, as it was given, and values are combined only when an answer is wanted.

pub module

import bitset { BitSet }
import ./echelon { Echelon }

// A key is the set of the positions of its 1 bits, so `Bits.of([0, 2])` is binary 101.
pub type Bits = BitSet

// Names an entry. A map numbers its entries from 0 as it stores them, and never reuses a number.
pub type Id = distinct Int

pub data Entry { key: Bits, value: List<u8> }

// A value, and the entries whose exclusive-or gives it, oldest first.
pub data Answer { value: List<u8>, sources: List<Id> }

// The value of the key that has only this bit.
pub data KnownBit { bit: Size, value: List<u8> }

pub type Insertion =
  // The key had no answer. The entry is stored, and these single bits, in ascending order, have
  // just become known.
  | new(Id, List<KnownBit>)
  // The key already had this value. The entry is stored too.
  | redundant(Id)
  // The key has the other value that's in this answer. Nothing is stored.
  | contradictory(Answer)

pub data WrongValueSize { expected: Size, actual: Size }

WrongValueSize is Shown {
  fn text(self) -> Text {
    "the value's size is {@actual}, and the map's value size is {@expected}"
  }
}

pub type XorMap {
  pub readonly value_size: Size,
  entries: Map<Id, Entry>,
  next_id: Id,
  // The entries that answers cite, whose keys are independent. A position here is called a slot.
  basis: List<Id>,
  echelon: Echelon,
}

// Returns an empty map, each of whose values will have this many bytes.
pub fn XorMap.new(value_size: Size) -> XorMap {
  XorMap { value_size, entries: Map(), next_id: 0, basis: [], echelon: Echelon.new() }
}

// Returns the number of entries, including the redundant ones.
pub fn XorMap.size(self) -> Size { @entries.size }

// Returns the number of independent entries. The map has answers for 2^rank keys.
pub fn XorMap.rank(self) -> Size { @echelon.rows.size }

// Returns an entry as it was inserted, or none if it isn't in the map.
pub fn XorMap.entry(self, id: Id) -> read Entry? { @entries.get(id) }

// Returns the value that the entries imply for a key, or none if no combination of them gives it.
pub fn XorMap.get(self, key: Bits) -> Answer? {
  rest = @echelon.reduce(key)
  if rest.first_bit() is none { @answer(rest.slots) } else { none }
}

// Returns every single bit whose value is known, in ascending order.
pub fn XorMap.known_bits(self) -> List<KnownBit> { @known(@echelon.solved_bits()) }

// Stores an entry, unless it contradicts those that are already stored.
pub fn XorMap.insert(edit self, key: Bits, value: [u8]) -> Insertion fails WrongValueSize {
  if value.size != @value_size {
    fail WrongValueSize { expected: @value_size, actual: value.size }
  }

  var rest = @echelon.reduce(key)
  if rest.first_bit() is some(pivot) {
    id = @store(key, value)
    rest.slots.add(@basis.size)
    @basis.push(id)
    solved = @echelon.add(pivot, rest)
    return :new(id, @known(solved))
  }

  implied = @answer(rest.slots)
  if implied.value != value { return :contradictory(implied) }
  :redundant(@store(key, value))
}

fn XorMap.store(edit self, key: Bits, value: [u8]) -> Id {
  id = @next_id
  @next_id += 1
  @entries[id] = Entry { key, value }
  id
}

fn XorMap.answer(self, slots: BitSet) -> Answer {
  sources = slots.list().map(slot => @basis[slot])
  Answer { value: @combine_values(sources), sources }
}

fn XorMap.known(self, solved: [Size]) -> List<KnownBit> {
  solved.sorted().map(bit => KnownBit { bit, value: @answer(@echelon.rows[bit].slots).value })
}

fn XorMap.combine_values(self, ids: [Id]) -> List<u8> {
  var value = List.filled(@value_size, u8(0))
  for id in ids { xor_bytes(edit value, @entries[id].value) }
  value
}

simd fn xor_bytes(edit target: [u8], other: [u8]) {
  require other.size == target.size

  for at in 0..target.size { target[at] ^= other[at] }
}
