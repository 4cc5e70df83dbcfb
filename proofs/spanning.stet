// Describes what the replacements' keys combine to by their entries' ids, and not by their slots.
part of replacement_keys

// Any slots that give a key have its pivots, and so do the ones that reducing it took.
proof fn rest_shows_span(keys: ReplacementKeys, key: Bits, rest: Row) {
  require rest.is_rest_of(key, keys.echelon.held)
  require every pivot, _ in keys.echelon.rows { not rest.bits.has(pivot) }
  claim keys.spans(key) == every bit: Int { not rest.bits.has(bit) }

  if any bit: Int { rest.bits.has(bit) } {
    prove every picks: SpecSet<Int> { not keys.slots_give(picks, key) } by {
      if keys.slots_give(picks, key) {
        echelon.same_pivots_same_sum(
          keys.echelon.rows,
          keys.echelon.held,
          picks,
          members(rest.slots),
        )
      }
    }
  }
}

// The slots that these ids pick an odd number of times.
spec fn ReplacementKeys.slots_of(self, ids: [Id]) -> SpecSet<Int> {
  last = ids.last() else return SpecSet<Int>()
  earlier = @slots_of(ids[..ids.size - 1])
  slot = @occupants.find(last) else return earlier
  if earlier.has(slot) { earlier.without(slot) } else { earlier.with_key(slot) }
}

proof fn ids_combine_as_their_slots(keys: ReplacementKeys, entries: Map<Id, Entry>, ids: [Id]) {
  require keys.belong_to(entries), keys.has_all(ids)
  decreases ids.size
  claim every bit: Int {
    sum(keys.echelon.held, keys.slots_of(ids), :key_bit(bit))
      == combined_bit(entries, ids, :key_bit(bit))
  }

  held = keys.echelon.held
  if ids.last() is some(last) and keys.occupants.find(last) is some(slot) {
    earlier = ids[..ids.size - 1]
    ids_combine_as_their_slots(keys, entries, earlier)
    sums.sum_differs_at(held, keys.slots_of(earlier), held, keys.slots_of(ids), slot)
  } else {
    sums.sum_of_nothing(held, keys.slots_of(ids))
  }
}

// The ids in the picked slots below `end`.
spec fn ReplacementKeys.ids_in(self, picks: SpecSet<Int>, end: Size) -> [Id] {
  if end == 0 { return [] }
  earlier = @ids_in(picks, end - 1)
  if picks.has(end - 1) and end <= @occupants.size and @occupants[end - 1] is some(id) {
    earlier + [id]
  } else {
    earlier
  }
}

proof fn slots_combine_as_their_ids(
  keys: ReplacementKeys,
  entries: Map<Id, Entry>,
  picks: SpecSet<Int>,
  below: SpecSet<Int>,
  end: Size,
) {
  spec ids = keys.ids_in(picks, end)
  spec held = keys.echelon.held

  require keys.belong_to(entries), end <= keys.occupants.size
  require every slot: Int {
    if held.has(slot) { below.has(slot) == (picks.has(slot) and slot < end) }
  }

  decreases end

  claim keys.has_all(ids)
  claim every bit: Int {
    combined_bit(entries, ids, :key_bit(bit)) == sum(held, below, :key_bit(bit))
  }

  if end > 0 {
    slots_combine_as_their_ids(keys, entries, picks, below.without(end - 1), end - 1)
    sums.sum_differs_at(held, below, held, below.without(end - 1), end - 1)
  } else {
    sums.sum_of_nothing(held, below)
  }
}

pub proof fn given_key_is_spanned(
  keys: ReplacementKeys,
  entries: Map<Id, Entry>,
  ids: [Id],
  key: Bits,
) {
  require keys.belong_to(entries), keys.has_all(ids), keys_combine_to(entries, ids, key)
  claim keys.spans(key)

  ids_combine_as_their_slots(keys, entries, ids)
}

pub proof fn spanned_key_is_given(keys: ReplacementKeys, entries: Map<Id, Entry>, key: Bits) {
  require keys.belong_to(entries), keys.spans(key)
  claim keys.entries_give(entries, key)

  prove every picks: SpecSet<Int> {
    if keys.slots_give(picks, key) { keys.entries_give(entries, key) }
  } by {
    slots_combine_as_their_ids(keys, entries, picks, picks, keys.occupants.size)
  }
}

proof fn unlisted_id_is_not_picked(keys: ReplacementKeys, ids: [Id], id: Id, slot: Size) {
  require slot < keys.occupants.size, keys.occupants[slot] == id, not ids.has(id)
  decreases ids.size
  claim not keys.slots_of(ids).has(slot)

  if ids.size > 0 {
    unlisted_id_is_not_picked(keys, ids[..ids.size - 1], id, slot)
  }
}

// If some of the keys canceled out, they'd have no pivot, though they pick the last one's slot.
pub proof fn keys_never_cancel(keys: ReplacementKeys, entries: Map<Id, Entry>, ids: [Id]) {
  require keys.belong_to(entries), keys.has_all(ids)
  require ids.size > 0, not ids[..ids.size - 1].has(ids[ids.size - 1])
  claim any bit: Int { combined_bit(entries, ids, :key_bit(bit)) }

  last = ids[ids.size - 1]
  if (every bit: Int { not combined_bit(entries, ids, :key_bit(bit)) })
      and keys.occupants.find(last) is some(slot) {
    ids_combine_as_their_slots(keys, entries, ids)
    unlisted_id_is_not_picked(keys, ids[..ids.size - 1], last, slot)

    // This is the contradiction, since a combination with no pivot picks no slot.
    echelon.no_pivot_no_entry(keys.echelon.rows, keys.echelon.held, keys.slots_of(ids))
  }
}
