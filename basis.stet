// Some entries whose keys are independent, and the elimination of those keys. Elimination knows an
// entry by its slot, which is reused after a removal, so that sets of slots don't grow as ids do.
part proofs/basis

import ./echelon { Echelon, Row }
import ./floored_set { FlooredSet }
import ./proofs/lists { are_distinct }
import ./proofs/sums { Held, are_occupied, members, sum }
import ./xormap { Bits, Entry, Id, Place, combined_bit, has_bit }

pub type Basis {
  // The entry in each slot, or none if the slot is vacant.
  pub readonly occupants: List<Id?>,
  pub readonly echelon: Echelon,
}
  claim every slot: Int {
    @echelon.held.has(slot) == (0 <= slot < @occupants.size and @occupants[slot] is not none)
  }

  // No entry has two slots.
  claim every a in 0..@occupants.size {
    every b in 0..a { @occupants[a] is none or @occupants[a] != @occupants[b] }
  }

pub fn Basis.new() -> Basis {
  claim result.occupants.size == 0 and result.echelon.rows.size == 0

  Basis { occupants: [], echelon: Echelon.new() }
}

// This takes a pass over the slots.
pub fn Basis.slot_of(self, id: Id) -> Size? { @occupants.find(id) }

// Where a key would go. `rest` is what `reduce` leaves of it. If that has bits, the key is
// independent, and `pivot` is the one chosen. Otherwise the entries in its slots combine to the
// key.
pub data Placement { rest: Row, pivot: Size? }

// This, `add` and `XorMap.store` are inline, since passing a Placement from call to call adds a
// tenth to the time of a small insertion.
pub inline fn Basis.place(self, key: Bits) -> Placement {
  claim result.is_for(key, @echelon) and identical(result.rest, @echelon.reduce(key))

  rest = @echelon.reduce(key)
  pivot = @echelon.choose_pivot(rest)
  Placement { rest, pivot }
}

// Adds an entry whose key is independent. Returns the bits that this solves, in no particular
// order.
pub inline fn Basis.add(
  edit self,
  id: Id,
  take placement: Placement,
  entry: ProofOnly<Entry>,
) -> List<Size> {
  proved require not @has(id)
    and placement.is_for(entry.key, @echelon)
    and placement.pivot is not none
  claim @slot_of(id) is some(slot)
    and not (old @echelon.held).has(slot)
    and identical(@echelon.held, (old @echelon.held).with_entry(slot, entry))
  claim every slot: Int {
    if (old @echelon.held).has(slot) { @occupants.get(slot) == (old @occupants).get(slot) }
  }

  claim every other: Id { @has(other) == (other == id or (old self).has(other)) }
  claim @echelon.rows.size == old @echelon.rows.size + 1
  claim every bit: Size {
    result.has(bit)
      == (echelon.solves(@echelon.rows, bit) and not echelon.solves(old @echelon.rows, bit))
  }

  claim are_distinct(result)

  pivot = placement.pivot else panic("an independent key has a pivot")
  slot = @occupants.find(none) else @occupants.size
  if slot == @occupants.size { @occupants.push(id) } else { @occupants[slot] = id }
  @echelon.add(slot, take placement.rest, pivot, entry)
}

// Gives a slot to another entry, which is the exclusive-or of its old one and those in `others`.
pub fn Basis.substitute(
  edit self,
  slot: Size,
  id: Id,
  others: FlooredSet,
  entry: ProofOnly<Entry>,
) {
  proved require not @has(id) and sums.can_replace(@echelon.held, slot, others, entry)
  claim @occupants == (old @occupants).with_item_at(slot, some(id))
  claim identical(@echelon.held, (old @echelon.held).with_entry(slot, entry))
  claim @echelon.rows.size == old @echelon.rows.size

  @occupants[slot] = id
  @echelon.substitute(slot, others, entry)
}

// Takes a slot's entry out, and forgets whatever can't be made without it.
pub fn Basis.vacate(edit self, slot: Size) {
  proved require slot < @occupants.size and @occupants[slot] is not none
  claim @occupants == (old @occupants).with_item_at(slot, none)
  claim identical(@echelon.held, (old @echelon.held).without(slot))
  claim @echelon.rows.size == old @echelon.rows.size - 1

  @occupants[slot] = none
  @echelon.drop_slot(slot)
}

// Records that an entry has another value, if it's here. This only matters to claims.
pub fn Basis.revalue(edit self, id: Id, entry: ProofOnly<Entry>) {
  proved require if @slot_of(id) is some(slot) { identical(@echelon.held[slot].key, entry.key) }
  claim identical(@occupants, old @occupants) and identical(@echelon.rows, old @echelon.rows)
  claim identical(@echelon.held, match @slot_of(id) {
    some(slot) => (old @echelon.held).with_entry(slot, entry)
    none => old @echelon.held
  })

  @echelon.revalue(proof_only(@slot_of(id)), entry)
}

// Claims are written in terms of the definitions below, which are never compiled.

pub spec fn Basis.has(self, id: Id) -> Bool { @occupants.has(id) }

pub spec fn Basis.has_all(self, ids: [Id]) -> Bool {
  every id in ids { @has(id) }
}

// Each occupied slot holds the one of these entries that has its id.
pub spec fn Basis.belongs_to(self, entries: Map<Id, Entry>) -> Bool {
  every slot, occupant in @occupants {
    if occupant is some(id) { identical(@echelon.held.get(slot), entries.get(id)) }
  }
}

// This is what `reduce` and `choose_pivot` claim, for this key.
pub spec fn Placement.is_for(self, key: Bits, elimination: Echelon) -> Bool {
  @rest.is_rest_of(key, elimination.held)
    and (every bit, _ in elimination.rows { not @rest.bits.has(bit) })
    and match @pivot {
      some(pivot) => @rest.bits.has(pivot) and echelon.is_near_top(pivot, @rest.bits)
      none => every bit: Int { not @rest.bits.has(bit) }
    }
}

// The entries in these slots combine to this one's key and value.
pub spec fn is_sum_of(entry: Entry, slots: FlooredSet, held: Held) -> Bool {
  are_occupied(held, slots) and every place: Place {
    has_bit(entry.key, entry.value, place) == sum(held, members(slots), place)
  }
}

// Each spare is one of these entries, and is listed with the slots that combine to it.
pub spec fn are_sums(entries: Map<Id, Entry>, spares: Map<Id, FlooredSet>, held: Held) -> Bool {
  every id, slots in spares { entries.has(id) and is_sum_of(entries[id], slots, held) }
}
