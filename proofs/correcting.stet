// Shows when a correction is contradictory, and which answers it changes when it isn't.
part of xormap

// Any entries that give an entry's key also give its value.
proof fn own_value_is_implied(map: XorMap, id: Id, answer: Answer) {
  require map.entries.has(id), map.combines_to(answer.sources, map.entries[id].key, answer.value)
  claim answer.value == map.entries[id].value

  entry = map.entries[id]
  same_key_same_value(map, [id], answer.sources, entry.key)
  one_value(map, [id], entry.key, entry.value, answer.value)
}

// The entry is independent, and no spare uses its slot.
spec fn XorMap.has_unused_slot(self, id: Id, slot: Size) -> Bool {
  slot < @basis.occupants.size
    and @basis.occupants[slot] == id
    and every _, slots in @spares { not slots.has(slot) }
}

proof fn unused_slot_is_alone(map: XorMap, id: Id, slot: Size) {
  require map.has_unused_slot(id, slot)
  claim not map.follows_from_others(id)

  prove every others: Chosen {
    if map.gives_key(others.ids, map.entries[id].key) { others.ids.has(id) }
  } by {
    basis.slots_give_entries(map.basis, map.entries, map.spares, others.ids)
    basis.slots_give_entries(map.basis, map.entries, map.spares, [id])
    echelon.same_pivots_same_sum(
      map.basis.echelon.rows,
      map.basis.echelon.held,
      map.slots_for_all(others.ids),
      map.slots_for_all([id]),
    )
    basis.only_its_entry_picks_slot(map.basis, map.spares, id, slot, others.ids)
  }
}

// A combination changes as the corrected entry does, if it has that an odd number of times.
proof fn correction_carries(map: XorMap, before: XorMap, id: Id, ids: [Id]) {
  require map.keeps_all_but(before, id), map.entries.has(id), before.entries.has(id)

  spec entry = map.entries[id]
  spec was = before.entries[id]

  decreases ids.size

  claim every place: Place {
    (combined_bit(map.entries, ids, place) != combined_bit(before.entries, ids, place))
      == (ids.count_of(id) % 2 == 1
        and has_bit(entry.key, entry.value, place) != has_bit(was.key, was.value, place))
  }

  if ids.size > 0 { correction_carries(map, before, id, ids[..ids.size - 1]) }
}

// Any entries that give a single bit pick the same slots as its row.
proof fn bit_picks_its_row(map: XorMap, ids: [Id], bit: Size, value: [u8], slot: Size) {
  require map.gives_bit(ids, bit, value), map.basis.echelon.held.has(slot)
  claim map.knows_bit(bit)
  claim map.slots_for_all(ids).has(slot) == map.basis.echelon.rows[bit].slots.has(slot)

  rows = map.basis.echelon.rows
  basis.slots_give_entries(map.basis, map.entries, map.spares, ids)
  if rows.get(bit) is some(row) {
    echelon.same_pivots_same_sum(
      rows,
      map.basis.echelon.held,
      map.slots_for_all(ids),
      members(row.slots),
    )
  } else {
    // They would have no pivot, and so no bit at all.
    echelon.no_pivot_no_entry(rows, map.basis.echelon.held, map.slots_for_all(ids))
    sums.sum_of_nothing(map.basis.echelon.held, map.slots_for_all(ids))
  }
}

proof fn odd_count_changes_bit(
  map: XorMap,
  before: XorMap,
  id: Id,
  new_value: [u8],
  ids: [Id],
  bit: Size,
  value: [u8],
) {
  require map.has_corrected(before, id, new_value), before.entries[id].value != new_value
  require before.gives_bit(ids, bit, value)
  claim map.gives_bit(ids, bit, value) == (ids.count_of(id) % 2 == 0)

  correction_carries(map, before, id, ids)
  was = before.entries[id]
  if ids.count_of(id) % 2 == 1 and map.gives_bit(ids, bit, value) {
    // Then the entry would combine to its old value,
    prove before.combines_to([id], was.key, was.value)

    // and to its new one too, so the two would have the same bits.
    prove before.combines_to([id], was.key, new_value)
    one_value(before, [id], was.key, was.value, new_value)
  }
}

proof fn citing_bits_change(
  map: XorMap,
  before: XorMap,
  id: Id,
  slot: Size,
  new_value: [u8],
  changed: [KnownBit],
) {
  require before.has_unused_slot(id, slot)
  require map.has_corrected(before, id, new_value), before.entries[id].value != new_value
  require every bit: Size {
    lists_bit(changed, bit)
      == (before.knows_bit(bit) and before.basis.echelon.rows[bit].slots.has(slot))
  }

  claim map.lists_changes(before, changed)

  prove every bit: Size {
    every ids: [Id] {
      every value: [u8] {
        if before.gives_bit(ids, bit, value) {
          lists_bit(changed, bit) == not map.gives_bit(ids, bit, value)
        }
      }
    }
  } by {
    bit_picks_its_row(before, ids, bit, value, slot)
    basis.only_its_entry_picks_slot(before.basis, before.spares, id, slot, ids)
    odd_count_changes_bit(map, before, id, new_value, ids, bit, value)
  }
}

internal proof fn citations_stay(
  map: XorMap,
  before: XorMap,
  id: Id,
  value: [u8],
  key: Bits,
  found: Answer?,
  found_before: Answer?,
) {
  require map.has_corrected(before, id, value)
  require map.is_answer(key, found), before.is_answer(key, found_before)
  require if found is some(answer) { map.is_citation(answer.sources, key) }
  require if found_before is some(answer) { before.is_citation(answer.sources, key) }
  claim found?.sources == found_before?.sources

  if found_before is some(earlier) {
    correction_carries(map, before, id, earlier.sources)
    prove map.gives_key(earlier.sources, key)
    if found is some(answer) { one_citation(map, answer.sources, earlier.sources, key) }
  } else if found is some(answer) {
    correction_carries(map, before, id, answer.sources)
  }
}

internal proof fn listed_values_are_answers(
  map: XorMap,
  key: Bits,
  found: Answer?,
  known: [KnownBit],
) {
  require map.is_answer(key, found), map.are_right(known)
  claim every each in known {
    if is_only(key, each.bit) { found?.value == each.value }
  } by {
    prove every ids: [Id] {
      if map.gives_bit(ids, each.bit, each.value) { found?.value == each.value }
    } by {
      if found is some(answer) { one_value(map, ids, key, answer.value, each.value) }
    }
  }
}

internal proof fn changed_answers_are_listed(
  map: XorMap,
  before: XorMap,
  key: Bits,
  found: Answer?,
  found_before: Answer?,
  changed: [KnownBit],
) {
  require map.is_answer(key, found), before.is_answer(key, found_before)
  require found?.sources == found_before?.sources
  require map.are_right(changed), map.lists_changes(before, changed)
  claim every bit: Size {
    if is_only(key, bit) {
      lists_bit(changed, bit) == (found?.value != found_before?.value)
    }
  } by {
    if found is some(answer) and found_before is some(earlier) {
      if map.gives_bit(earlier.sources, bit, earlier.value) {
        one_value(map, earlier.sources, key, answer.value, earlier.value)
      }
    }
  }
}
