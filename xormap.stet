// A map keyed by bit vectors that answers for any exclusive-or of its keys.
//
// Knowing the values of two keys gives the value of their exclusive-or. The map finds which of its
// entries combine to a key by Gauss-Jordan elimination. That only involves keys, so each value is
// stored once, as it was given, and values are combined only when an answer is wanted.
//
// This file has the public types and calls. Each file in parts/ has one subject's helpers, and then
// the definitions that its claims use. The lemmas are in proofs/.

pub module

must only panic explicitly

part parts/combining, parts/answering, parts/storing
part parts/correcting, parts/removing, parts/retiring

part proofs/combining, proofs/answering, proofs/storing
part proofs/correcting, proofs/removing, proofs/retiring, proofs/dropping, proofs/forgetting

import bitset { BitSet }
import ./basis { Basis, Placement, are_sums, is_sum_of }
import ./echelon { Row }
import ./extent { Extent }
import ./floored_set { FlooredSet }
import ./replacement_keys { ReplacementKeys }
import ./proofs/lists { are_distinct }
import ./proofs/sums { Held, are_occupied, members, sum }

// A key is the set of the positions of its 1 bits, so `Bits.of([0, 2])` is binary 101.
pub type Bits = BitSet

// Names an entry. A map numbers its entries from 0 as it stores them, and never reuses a number.
pub type Id = distinct Int

pub data Entry { key: Bits, value: List<u8> }

// A value, and the entries whose exclusive-or gives it, oldest first.
pub data Answer { value: List<u8>, sources: List<Id> }

// The value of the key that has only this bit.
pub data KnownBit { bit: Size, value: List<u8> }

pub type Insertion =
  // The key had no answer. The entry is stored, and these single bits, in ascending order, have
  // just become known.
  | new(Id, List<KnownBit>)
  // The key already had this value. The entry is stored, and can stand in for one that's removed.
  | redundant(Id)
  // The key has the other value that's in this answer. Nothing is stored.
  | contradictory(Answer)

pub type Correction =
  // The entry had this value, and has the new one. These known bits, in ascending order, have
  // changed to the values that they're listed with.
  | corrected(List<u8>, List<KnownBit>)
  // No entry has the id.
  | missing
  // The other entries in this answer give the entry's key the value that it has, so it keeps it.
  | contradictory(Answer)

pub data Retirement {
  // The retired bits that were known just before, in ascending order.
  known: List<KnownBit>,
  // The entries that left the map because they had a retired bit, oldest first.
  removed: List<Id>,
  // The entries that were stored in their place, oldest first.
  replacements: List<Replacement>,
}

// An entry that retiring stored, and the removed ones whose exclusive-or it is, oldest first.
pub data Replacement { id: Id, sources: List<Id> }

pub data WrongValueSize { expected: Size, actual: Size }

WrongValueSize is Shown {
  fn text(self) -> Text {
    "the value's size is {@actual}, and the map's value size is {@expected}"
  }
}

pub type XorMap {
  pub readonly value_size: Size,
  entries: Map<Id, Entry>,
  // Where each entry's bits lie, so that a search for one can pass over most keys unread.
  extents: Map<Id, Extent>,
  // How many entries have ever been stored, which is also the next one's id.
  stored_count: Size,
  // The entries that answers cite, each in a numbered slot.
  basis: Basis,
  // The other entries, each with the slots of those that combine to it.
  spares: Map<Id, FlooredSet>,
  // The keys of the entries that retiring stored.
  replacement_keys: ReplacementKeys,
}
  claim every id, entry in @entries { Int(id) < @stored_count and entry.value.size == @value_size }
  claim every id, _ in @entries { @spares.has(id) != @basis.has(id) }
  claim @basis.echelon.rows.size + @spares.size == @entries.size
  claim @basis.belongs_to(@entries) and are_sums(@entries, @spares, @basis.echelon.held)
  claim every id: Id { @extents.has(id) == @entries.has(id) }
  claim every id, entry in @entries { @extents[id].covers_all(entry.key) }
  claim @replacement_keys.basis.belongs_to(@entries)

// Returns an empty map, each of whose values will have this many bytes.
pub fn XorMap.new(value_size: Size) -> XorMap {
  claim never panics
  claim result.value_size == value_size and every id: Id { result.entry(id) is none }
  claim result.stored_count == 0

  XorMap {
    value_size,
    entries: Map(),
    extents: Map(),
    stored_count: 0,
    basis: Basis.new(),
    spares: Map(),
    replacement_keys: ReplacementKeys.new(),
  }
}

// Returns the number of entries, including the redundant ones.
pub fn XorMap.size(self) -> Size {
  claim never panics
  claim result == @ids().size

  @entries.size
}

// Returns the number of independent entries. The map has answers for 2^rank keys.
pub fn XorMap.rank(self) -> Size {
  claim never panics
  claim result == @ids().count(id => @is_independent(id))

  proof count_independent(self)
  @basis.echelon.rows.size
}

// Returns the ids of all the entries, oldest first.
pub fn XorMap.ids(self) -> List<Id> {
  claim never panics
  claim terminates
  claim every id: Id { result.has(id) == (@entry(id) is not none) }
  claim is_ascending(result)
  claim is_permutation(result, @entries.keys())

  @entries.keys().sorted()
}

// Returns an entry as it was inserted or last corrected, or none if it isn't in the map.
pub fn XorMap.entry(self, id: Id) -> read Entry? {
  claim never panics
  claim identical(result, @entries.get(id))

  @entries.get(id)
}

// Returns the value that the entries imply for a key, or none if no combination of them gives it.
pub fn XorMap.get(self, key: Bits) -> Answer? {
  claim never panics
  claim terminates
  claim if result is some(answer) { @combines_to(answer.sources, key, answer.value) }
  claim if result is some(answer) {
    is_ascending(answer.sources) and @are_independent(answer.sources)
  }

  // No combination is missed, and they all have the same value.
  claim every ids: [Id] {
    if @gives_key(ids, key) {
      result is some(answer) and @combines_to(ids, key, answer.value)
    }
  }

  claim every bit: Size {
    if is_only(key, bit) { (result is not none) == @knows_bit(bit) }
  }

  rest = @basis.echelon.reduce(key)
  proof reducing_finds_all(self, key, rest)
  proof reducing_finds_bits(self, key, rest)
  if rest.first_bit() is none { @answer(rest.slots) } else { none }
}

// Returns every single bit whose value is known, in ascending order.
pub fn XorMap.known_bits(self) -> List<KnownBit> {
  claim never panics
  claim terminates
  claim every bit: Size { lists_bit(result, bit) == @knows_bit(bit) }
  claim @are_right(result)

  @known(@basis.echelon.solved_bits())
}

// Stores an entry, unless it contradicts those that are already stored.
pub fn XorMap.insert(edit self, key: Bits, value: [u8]) -> Insertion fails WrongValueSize {
  claim never panics except [ids_have_run_out]
  claim terminates
  claim fails == (value.size != old @value_size)
  claim if fails { identical(self, old self) }
  claim if succeeds {
    match result {
      :new(id, _) => (old self).get(key) is none and @has_gained(old self, id, key, value)
      :redundant(id) => (old self).get(key) is some(implied)
        and implied.value == value
        and @has_gained(old self, id, key, value)
      :contradictory(conflict) => identical(self, old self)
        and @get(key) == conflict
        and conflict.value != value
        and @combines_to(conflict.sources, key, conflict.value)
    }
  }

  // Exactly the bits that have just become known are announced.
  claim if succeeds {
    every bit: Size {
      (result is :new(_, known) and lists_bit(known, bit))
        == (@knows_bit(bit) and not (old self).knows_bit(bit))
    }
  }

  claim if succeeds and result is :new(_, known) { @are_right(known) }

  // A new entry joins the independent ones, and nothing else changes them.
  claim if succeeds {
    every id: Id {
      @is_independent(id)
        == ((old self).is_independent(id) or (result is :new(added, _) and id == added))
    }
  }

  if value.size != @value_size {
    fail WrongValueSize { expected: @value_size, actual: value.size }
  }

  placement = @basis.place(key)
  is_new = placement.pivot is not none
  if not is_new {
    implied = @answer(placement.rest.slots)
    if implied.value != value { return :contradictory(implied) }
  }

  (id, solved) = @store(Entry { key, value }, placement)
  if is_new { :new(id, @known(solved)) } else { :redundant(id) }
}

// Gives an entry another value, unless that contradicts the other entries. It keeps its id and key.
pub fn XorMap.correct(edit self, id: Id, value: [u8]) -> Correction fails WrongValueSize {
  claim never panics
  claim terminates
  claim fails == (value.size != old @value_size)
  claim if fails { identical(self, old self) }
  claim if succeeds {
    match result {
      :corrected(old_value, _) => (old self).entry(id) is some(was)
        and was.value == old_value
        and @has_corrected(old self, id, value)
        and (value == old_value or not (old self).follows_from_others(id))
      :missing => identical(self, old self) and @entry(id) is none
      :contradictory(conflict) => identical(self, old self)
        and @entry(id) is some(kept)
        and @combines_to(conflict.sources, kept.key, conflict.value)
        and is_ascending(conflict.sources)
        and not conflict.sources.has(id)
        and conflict.value != value
    }
  }

  claim if succeeds and (old self).entry(id)?.value == value {
    result is :corrected(_, changed) and changed.size == 0 and identical(self, old self)
  }

  // Exactly the known bits whose values have changed are listed, with their new values.
  claim if succeeds and result is :corrected(_, changed) {
    @are_right(changed) and @lists_changes(old self, changed)
  }

  if value.size != @value_size {
    fail WrongValueSize { expected: @value_size, actual: value.size }
  }

  entry = @entries.get(id) else return :missing
  if entry.value == value { return :corrected(value, []) }
  if @spares.get(id) is some(slots) {
    conflict = @answer(slots)
    proof own_value_is_implied(self, id, conflict)
    return :contradictory(conflict)
  }

  slot = @basis.slot_of(id) else panic("an entry that isn't a spare has a slot")
  if newest_spare_using(@spares, slot) is some(heir) {
    conflict = @answer_through(heir, slot)
    proof own_value_is_implied(self, id, conflict)
    return :contradictory(conflict)
  }

  proof unused_slot_is_alone(self, id, slot)
  old_value = @replace_value(id, slot, value)
  changed = @known(@basis.echelon.solved_bits_citing(slot))
  proof citing_bits_change(self, old self, id, slot, value, changed)
  :corrected(old_value, changed)
}

// Takes an entry out and returns it, or returns none if it isn't in the map. Whatever follows from
// the other entries is still found.
pub fn XorMap.remove(edit self, id: Id) -> Entry? {
  claim never panics
  claim terminates
  claim identical(result, (old @entries).get(id)) and @entry(id) is none
  claim @keeps_all_but(old self, id) and @stored_count == old @stored_count
  claim if result is none { identical(self, old self) }
  claim if result is not none { @entries.size == old @entries.size - 1 }
  claim @basis.echelon.rows.size <= old @basis.echelon.rows.size

  // The other independent entries stay so, and only the heir joins them, if there is one.
  claim every other: Id {
    @is_independent(other)
      == (other != id and ((old self).is_independent(other) or (old self).is_heir(other, id)))
  }

  proof stands_in_by_slot(self, id)
  entry = try @entries.swap_remove(id)
  @extents.swap_remove(id)
  @replacement_keys.remove(id)
  if @spares.swap_remove(id) is not none { return entry }

  slot = @basis.slot_of(id) else panic("an entry that isn't a spare has a slot")
  spec held = @basis.echelon.held
  if take_heir(edit @spares, slot) is some((heir, others)) {
    proof heir_can_replace(@entries[heir], (old @spares)[heir], others, held, slot)
    @basis.substitute(slot, heir, others, proof_only(@entries[heir]))
    proof heir_keeps_spares(@entries, old @spares, @spares, held, slot, others, @entries[heir])
  } else {
    @basis.vacate(slot)
    proof basis.other_slot_keeps_spares(@entries, @spares, held, @basis.echelon.held, slot)
  }

  entry
}

// Forgets these bits and nothing else, so that their positions can be used again. The entries that
// have any of them are replaced by combinations of those entries that have none.
pub fn XorMap.retire(edit self, bits: Bits) -> Retirement {
  claim never panics except [ids_have_run_out]
  claim terminates
  claim every bit: Size {
    lists_bit(result.known, bit) == (bits.has(bit) and (old self).knows_bit(bit))
  }

  claim (old self).are_right(result.known)
  claim (old self).are_leaving(bits, result.removed)
  claim (old self).are_all_recipes(
    bits,
    result.removed,
    result.replacements.map(each => each.sources),
  )
  claim @has_replaced(old self, result.removed, result.replacements)
  claim @entries.size <= old @entries.size
  claim if result.removed.size == 0 { identical(self, old self) and result.replacements.size == 0 }

  known = @known(@basis.echelon.solved_bits_among(bits))
  removed = @ids_having(bits)
  removed_entries = @remove_all(removed)
  replacements = @add_replacements(bits, removed, removed_entries, proof_only(old self))
  Retirement { known, removed, replacements }
}
