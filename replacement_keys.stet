// The keys of the entries that retiring stored, of which no combination cancels out. They have an
// elimination of their own, since the map's can't say what follows from just these.
part proofs/spanning

import ./echelon { Echelon, Row }
import ./proofs/sums { members, sum }
import ./xormap { Bits, Chosen, Entry, Id, combined_bit, keys_combine_to, occupy_slot }

pub type ReplacementKeys {
  // The entry in each slot, as in the map's `basis`.
  occupants: List<Id?>,
  // The same entries, so that removing any other takes no pass over the slots.
  ids: Set<Id>,
  echelon: Echelon,
  pub readonly keys: ProofOnly<SpecMap<Id, Bits>>,
}
  claim every id: Id {
    @ids.has(id) == @keys.has(id) and @ids.has(id) == @occupants.has(id)
  }
  claim every slot: Int {
    @echelon.held.has(slot) == (0 <= slot < @occupants.size and @occupants[slot] is not none)
  }

  claim every slot, occupant in @occupants {
    if occupant is some(id) { identical(@echelon.held.get(slot)?.key, @keys.get(id)) }
  }

  claim every a in 0..@occupants.size {
    every b in 0..a { @occupants[a] is none or @occupants[a] != @occupants[b] }
  }

pub fn ReplacementKeys.new() -> ReplacementKeys {
  claim result.keys.is_empty()

  ReplacementKeys {
    occupants: [],
    ids: Set(),
    echelon: Echelon.new(),
    keys: proof_only(SpecMap<Id, Bits>()),
  }
}

// Whether some of the keys combine to this one. If it has no bits, that takes none of them.
pub fn ReplacementKeys.combine_to(self, key: Bits) -> Bool {
  claim result == @spans(key)

  rest = @echelon.reduce(key)
  proof rest_shows_span(self, key, rest)
  rest.first_bit() is none
}

// Adds an entry's key, which the others don't combine to.
pub fn ReplacementKeys.add(edit self, id: Id, key: Bits) {
  proved require not @keys.has(id) and not @spans(key)
  claim identical(@keys, (old @keys).with_entry(id, key))

  rest = @echelon.reduce(key)
  pivot = @echelon.choose_pivot(rest) else panic("the other keys leave some of its bits")
  slot = occupy_slot(edit @occupants, id)
  @ids.add(id)
  @keys = proof_only(@keys.with_entry(id, key))
  _ = @echelon.add(slot, rest, pivot, proof_only(Entry { key, value: [] }))
}

// Takes an entry's key out, if it's here.
pub fn ReplacementKeys.remove(edit self, id: Id) {
  claim not @keys.has(id) and every other: Id {
    other == id or identical(@keys.get(other), (old @keys).get(other))
  }

  if not @ids.swap_remove(id) { return }
  slot = @occupants.find(id) else panic("each of the ids has a slot")
  @occupants[slot] = none
  @keys = proof_only(@keys.without(id))
  @echelon.drop_slot(slot)
}

// The claims above are written in terms of these definitions, which are never compiled.

// The keys in some slots combine to this one.
pub spec fn ReplacementKeys.spans(self, key: Bits) -> Bool {
  opaque
  any picks: SpecSet<Int> { @slots_give(picks, key) }
}

spec fn ReplacementKeys.slots_give(self, picks: SpecSet<Int>, key: Bits) -> Bool {
  every bit: Int { key.has(bit) == sum(@echelon.held, picks, :key_bit(bit)) }
}

// Each key is that of the entry with its id.
pub spec fn ReplacementKeys.belong_to(self, entries: Map<Id, Entry>) -> Bool {
  every id: Id {
    if @keys.get(id) is some(key) { entries.get(id) is some(entry) and identical(entry.key, key) }
  }
}

pub spec fn ReplacementKeys.has_all(self, ids: [Id]) -> Bool {
  every id in ids { @keys.has(id) }
}

// Some of the entries whose keys are here combine to this key.
pub spec fn ReplacementKeys.entries_give(self, entries: Map<Id, Entry>, key: Bits) -> Bool {
  any chosen: Chosen {
    @has_all(chosen.ids) and keys_combine_to(entries, chosen.ids, key)
  }
}
