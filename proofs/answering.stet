// Shows that a lookup finds every combination of the entries, including the redundant ones, and
// that only one combination of the independent entries gives a key.
part of xormap

// The slots whose entries combine to the same as these do.
spec fn XorMap.slots_for_all(self, ids: [Id]) -> SpecSet<Int> { @basis.slots_for_all(@spares, ids) }

// A list of the ids in some slots combines to the same as the slots do.
proof fn ids_combine_as_slots(
  entries: Map<Id, Entry>,
  held: Held,
  picks: SpecSet<Int>,
  slots: [Size],
  ids: [Id],
) {
  require ids.size == slots.size
  require every i in 0..slots.size {
    every j in 0..i { slots[j] < slots[i] }
  }

  require every slot: Int {
    picks.has(slot) == any each in slots { each == slot }
  }

  require every at, slot in slots {
    slot < sums.slot_limit and held.has(slot) and identical(held.get(slot), entries.get(ids[at]))
  }

  decreases slots.size
  claim every place: Place { combined_bit(entries, ids, place) == sum(held, picks, place) }

  if slots.size > 0 {
    last = slots.size - 1
    ids_combine_as_slots(entries, held, picks.without(slots[last]), slots[..last], ids[..last])
    sums.sum_differs_at(held, picks, held, picks.without(slots[last]), slots[last])
  }
}

// Any entries that combine to a key have its pivots, and so do the slots that reducing it took.
proof fn reducing_finds_all(map: XorMap, key: Bits, rest: Row) {
  spec held = map.basis.echelon.held

  require rest.is_rest_of(key, held)
  require every pivot, _ in map.basis.echelon.rows { not rest.bits.has(pivot) }

  claim every ids: [Id] {
    if map.gives_key(ids, key) {
      every place: Place {
        combined_bit(map.entries, ids, place) == sum(held, members(rest.slots), place)
      }
    }
  } by {
    basis.slots_give_entries(map.basis, map.entries, map.spares, ids)
    echelon.same_pivots_same_sum(
      map.basis.echelon.rows,
      held,
      map.slots_for_all(ids),
      members(rest.slots),
    )
  }
}

// A single bit that reduces to nothing has to be a pivot, and then it's the whole of that row.
proof fn reducing_finds_bits(map: XorMap, key: Bits, rest: Row) {
  spec held = map.basis.echelon.held
  spec rows = map.basis.echelon.rows

  require rest.is_rest_of(key, held), every pivot, _ in rows { not rest.bits.has(pivot) }

  claim every bit: Size {
    if is_only(key, bit) {
      map.knows_bit(bit) == every each: Int { not rest.bits.has(each) }
    }
  } by {
    if rows.get(bit) is some(row) {
      echelon.same_pivots_same_sum(rows, held, members(row.slots), members(rest.slots))
      prove every each: Int { rest.bits.has(each) == (key.has(each) != row.bits.has(each)) }
    } else {
      sums.sum_of_nothing(held, members(rest.slots))
    }
  }
}

// This is the part of what `get` claims that's about values: the answer is right, and none is
// missed. `is_citation` has the part about which entries are cited.
spec fn XorMap.is_answer(self, key: Bits, found: Answer?) -> Bool {
  (if found is some(answer) { @combines_to(answer.sources, key, answer.value) })
    and every ids: [Id] {
      if @gives_key(ids, key) {
        found is some(answer) and @combines_to(ids, key, answer.value)
      }
    }
}

// However long a list of ids is, a short one combines to the same.
proof fn answer_covers(map: XorMap, key: Bits, found: Answer?, ids: [Id]) {
  require map.is_answer(key, found), map.gives_key(ids, key)
  claim found is some(answer) and map.combines_to(ids, key, answer.value)

  picks = map.slots_for_all(ids)
  short = map.basis.ids_in(picks)
  basis.slots_give_entries(map.basis, map.entries, map.spares, ids)
  basis.ids_in_slots(map.basis, map.entries, picks)
  prove map.gives_key(short, key)
}

spec fn XorMap.is_citation(self, ids: [Id], key: Bits) -> Bool {
  @gives_key(ids, key) and is_ascending(ids) and @are_independent(ids)
}

// Only one combination of the independent entries gives a key.
proof fn one_citation(map: XorMap, a: [Id], b: [Id], key: Bits) {
  require map.is_citation(a, key), map.is_citation(b, key)
  claim a == b

  basis.slots_give_entries(map.basis, map.entries, map.spares, a)
  basis.slots_give_entries(map.basis, map.entries, map.spares, b)
  echelon.same_pivots_same_sum(
    map.basis.echelon.rows,
    map.basis.echelon.held,
    map.slots_for_all(a),
    map.slots_for_all(b),
  )
  prove every id: Id { a.has(id) == b.has(id) } by {
    if map.basis.slot_of(id) is some(slot) {
      basis.only_its_entry_picks_slot(map.basis, map.spares, id, slot, a)
      basis.only_its_entry_picks_slot(map.basis, map.spares, id, slot, b)

      // They pick the same slots, and neither lists an entry twice.
      lists.ascending_lists_once(a, id)
      lists.ascending_lists_once(b, id)
    }
  }

  lists.same_members_same_order(a, b)
}

// The entries that aren't independent are just the spares, which leaves one entry for each row.
proof fn count_independent(map: XorMap) {
  claim map.entries.keys().count(id => map.is_independent(id)) == map.basis.echelon.rows.size

  redundant = map.entries.keys().filter(id => not map.is_independent(id))
  pigeonhole(redundant, id => id, map.spares.keys())
  pigeonhole(map.spares.keys(), id => id, redundant)
}

internal proof fn no_independent_entries_cancel(map: XorMap, ids: [Id]) {
  require map.are_independent(ids), is_ascending(ids), ids.size > 0
  claim any bit: Int { combined_bit(map.entries, ids, :key_bit(bit)) }

  basis.nothing_cancels(map.basis, map.entries, ids)
}
