// The keys of some entries, of which no combination cancels out. The map keeps its replacements'
// keys here, since its own elimination can't say what follows from just those.
import ./echelon { Echelon }
import ./xormap { Bits, Entry, Id, occupy_slot }

pub type IndependentKeys {
  // The entry in each slot, as in the map's `basis`.
  occupants: List<Id?>,
  // The same entries, so that removing any other takes no pass over the slots.
  ids: Set<Id>,
  echelon: Echelon,
}

pub fn IndependentKeys.new() -> IndependentKeys {
  IndependentKeys { occupants: [], ids: Set(), echelon: Echelon.new() }
}

// Whether some of the keys combine to this one. If it has no bits, that takes none of them.
pub fn IndependentKeys.combine_to(self, key: Bits) -> Bool {
  @echelon.reduce(key).first_bit() is none
}

// Adds an entry's key, which the others don't combine to.
pub fn IndependentKeys.add(edit self, id: Id, key: Bits) {
  rest = @echelon.reduce(key)
  pivot = @echelon.choose_pivot(rest) else panic("the other keys leave some of its bits")
  slot = occupy_slot(edit @occupants, id)
  @ids.add(id)
  _ = @echelon.add(slot, rest, pivot, proof_only(Entry { key, value: [] }))
}

// Takes an entry's key out, if it's here.
pub fn IndependentKeys.remove(edit self, id: Id) {
  if not @ids.swap_remove(id) { return }
  slot = @occupants.find(id) else panic("each of the ids has a slot")
  @occupants[slot] = none
  @echelon.drop_slot(slot)
}
