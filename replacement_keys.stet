// The keys of the entries that retiring stored, of which no combination cancels out. They have a
// basis of their own, since the map's can't say what follows from just these.
part proofs/spanning

import ./basis { Basis }
import ./echelon { Row }
import ./floored_set { FlooredSet }
import ./proofs/sums { members, sum }
import ./xormap { Bits, Chosen, Entry, Id, keys_combine_to }

pub type ReplacementKeys {
  pub readonly basis: Basis,
  // The same entries, so that removing any other takes no pass over the slots.
  ids: Set<Id>,
}
  claim every id: Id { @ids.has(id) == @basis.has(id) }

pub fn ReplacementKeys.new() -> ReplacementKeys {
  claim result.basis.occupants.size == 0

  ReplacementKeys { basis: Basis.new(), ids: Set() }
}

// Whether some of the keys combine to this one. If it has no bits, that takes none of them.
pub fn ReplacementKeys.combine_to(self, key: Bits) -> Bool {
  claim result == @spans(key)

  rest = @basis.echelon.reduce(key)
  proof rest_shows_span(self, key, rest)
  rest.first_bit() is none
}

// Adds an entry's key, which the others don't combine to.
pub fn ReplacementKeys.add(edit self, id: Id, entry: Entry) {
  proved require not @basis.has(id) and not @spans(entry.key)
  claim every other: Id {
    @basis.has(other) == (other == id or (old @basis).has(other))
  }

  claim @basis.slot_of(id) is some(slot)
    and identical(@basis.echelon.held, (old @basis.echelon.held).with_entry(slot, entry))

  placement = @basis.place(entry.key)
  proof rest_shows_span(self, entry.key, placement.rest)
  @ids.add(id)
  _ = @basis.add(id, placement, proof_only(entry))
}

// Takes an entry's key out, if it's here.
pub fn ReplacementKeys.remove(edit self, id: Id) {
  claim every other: Id {
    @basis.has(other) == (other != id and (old @basis).has(other))
  }

  claim every slot, occupant in @basis.occupants {
    if occupant is some(other) {
      other != id
        and (old @basis.occupants).get(slot) == some(occupant)
        and identical(@basis.echelon.held.get(slot), (old @basis.echelon.held).get(slot))
    }
  }

  if not @ids.swap_remove(id) { return }
  @basis.vacate(@basis.slot_of(id) else panic("each of the ids has a slot"))
}

// Records that an entry has another value, if it's here. This only matters to claims.
pub fn ReplacementKeys.revalue(edit self, id: Id, entry: ProofOnly<Entry>) {
  proved require if @basis.slot_of(id) is some(slot) {
    identical(@basis.echelon.held[slot].key, entry.key)
  }

  @basis.revalue(id, entry)
}

// Claims are written in terms of the definitions below, which are never compiled.

// The keys in some slots combine to this one.
pub spec fn ReplacementKeys.spans(self, key: Bits) -> Bool {
  opaque
  any picks: SpecSet<Int> { @slots_give(picks, key) }
}

spec fn ReplacementKeys.slots_give(self, picks: SpecSet<Int>, key: Bits) -> Bool {
  every bit: Int {
    key.has(bit) == sum(@basis.echelon.held, picks, :key_bit(bit))
  }
}

// Some of the entries whose keys are here combine to this key.
pub spec fn ReplacementKeys.entries_give(self, entries: Map<Id, Entry>, key: Bits) -> Bool {
  any chosen: Chosen {
    @basis.has_all(chosen.ids) and keys_combine_to(entries, chosen.ids, key)
  }
}
