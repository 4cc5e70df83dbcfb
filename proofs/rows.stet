// Lemmas on how elimination keeps each row equal to the entries that it cites.
part of echelon

proof fn key_is_its_own_rest(rest: Row, key: BitSet, held: Held) {
  require identical(rest.bits.set, key), every slot: Int { not rest.slots.has(slot) }
  claim rest.is_rest_of(key, held)
}

proof fn xor_keeps_rest(rest: Row, before: Row, row: Row, key: BitSet, held: Held) {
  require rest.is_xor_of(before, row), before.is_rest_of(key, held), row.is_sum(held)
  claim rest.is_rest_of(key, held)

  sums.sum_of_toggled(held, members(before.slots), members(row.slots), members(rest.slots))
}

proof fn xor_keeps_sum(row: Row, a: Row, b: Row, held: Held) {
  require row.is_xor_of(a, b), a.is_sum(held), b.is_sum(held)
  claim row.is_sum(held)

  sums.sum_of_toggled(held, members(a.slots), members(b.slots), members(row.slots))
}

proof fn rest_becomes_sum(added: Row, rest: Row, held: Held, slot: Size, entry: Entry) {
  require slot < sums.slot_limit, not held.has(slot), rest.is_rest_of(entry.key, held)
  require every bit: Int { added.bits.has(bit) == rest.bits.has(bit) }
  require every other: Int {
    added.slots.has(other) == (other == slot or rest.slots.has(other))
  }

  claim added.is_sum(held.with_entry(slot, entry))

  sums.sum_differs_at(
    held,
    members(rest.slots),
    held.with_entry(slot, entry),
    members(added.slots),
    slot,
  )
}

proof fn other_slot_keeps_sum(row: Row, held: Held, new_held: Held, slot: Size) {
  require slot < sums.slot_limit, row.is_sum(held), not row.slots.has(slot)
  require every other: Int {
    other == slot or identical(held.get(other), new_held.get(other))
  }

  claim row.is_sum(new_held)
}
