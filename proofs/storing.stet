// Shows that a stored entry gives its own value, and that a spare is the sum of its slots.
part of xormap

internal proof fn entry_combines_to_itself(
  map: XorMap,
  before: XorMap,
  id: Id,
  key: Bits,
  value: [u8],
) {
  require map.has_gained(before, id, key, value)
  claim map.combines_to([id], key, value)
}

proof fn agreeing_entry_is_sum(map: XorMap, entry: Entry, rest: Row) {
  require map.agrees_with(entry), rest.is_rest_of(entry.key, map.basis.echelon.held)
  claim if every bit: Int { not rest.bits.has(bit) } {
    is_sum_of(entry, rest.slots, map.basis.echelon.held)
  }

  if every bit: Int { not rest.bits.has(bit) } {
    picks = members(rest.slots)
    ids = map.basis.ids_in(picks)
    basis.ids_in_slots(map.basis, map.entries, picks)
    prove map.gives_key(ids, entry.key)
  }
}
