// Shows that a lookup finds every combination of the entries, including the redundant ones.
part of xormap

// The slots whose entries combine to this one.
spec fn XorMap.slots_for(self, id: Id) -> SpecSet<Int> {
  if @spares.get(id) is some(slots) { return members(slots) }
  if @basis.find(id) is some(slot) { SpecSet<Int>().with_key(slot) } else { SpecSet<Int>() }
}

proof fn slots_give_entry(map: XorMap, id: Id) {
  require map.entries.has(id)

  spec entry = map.entries[id]
  claim every place: Place {
    sum(map.echelon.held, map.slots_for(id), place) == has_bit(entry.key, entry.value, place)
  }

  held = map.echelon.held
  if not map.spares.has(id) and map.basis.find(id) is some(slot) {
    sums.sum_of_nothing(held, SpecSet<Int>())
    sums.sum_differs_at(held, SpecSet<Int>(), held, map.slots_for(id), slot)
  }
}

spec fn XorMap.slots_for_all(self, ids: [Id]) -> SpecSet<Int> {
  last = ids.last() else return SpecSet<Int>()
  sums.toggled(@slots_for_all(ids[..ids.size - 1]), @slots_for(last))
}

proof fn slots_give_entries(map: XorMap, ids: [Id]) {
  require every id in ids { map.entries.has(id) }
  decreases ids.size
  claim every place: Place {
    sum(map.echelon.held, map.slots_for_all(ids), place) == combined_bit(map.entries, ids, place)
  }

  held = map.echelon.held
  if ids.last() is some(last) {
    earlier = ids[..ids.size - 1]
    slots_give_entries(map, earlier)
    slots_give_entry(map, last)
    sums.sum_of_toggled(
      held,
      map.slots_for_all(earlier),
      map.slots_for(last),
      map.slots_for_all(ids),
    )
  } else {
    sums.sum_of_nothing(held, map.slots_for_all(ids))
  }
}

// Any entries that combine to a key have its pivots, and so do the slots that reducing it took.
proof fn reducing_finds_all(map: XorMap, key: Bits, rest: Row) {
  spec held = map.echelon.held

  require rest.is_rest_of(key, held)
  require every pivot, _ in map.echelon.rows { not rest.bits.has(pivot) }

  claim every ids: [Id] {
    if map.gives_key(ids, key) {
      every place: Place {
        combined_bit(map.entries, ids, place) == sum(held, members(rest.slots), place)
      }
    }
  } by {
    slots_give_entries(map, ids)
    echelon.same_pivots_same_sum(
      map.echelon.rows,
      held,
      map.slots_for_all(ids),
      members(rest.slots),
    )
  }
}

// A single bit that reduces to nothing has to be a pivot, and then it's the whole of that row.
proof fn reducing_finds_bits(map: XorMap, key: Bits, rest: Row) {
  spec held = map.echelon.held
  spec rows = map.echelon.rows

  require rest.is_rest_of(key, held), every pivot, _ in rows { not rest.bits.has(pivot) }

  claim every bit: Size {
    if is_only(key, bit) {
      map.knows_bit(bit) == every each: Int { not rest.bits.has(each) }
    }
  } by {
    if rows.get(bit) is some(row) {
      echelon.same_pivots_same_sum(rows, held, members(row.slots), members(rest.slots))
      prove every each: Int { rest.bits.has(each) == (key.has(each) != row.bits.has(each)) }
    } else {
      sums.sum_of_nothing(held, members(rest.slots))
    }
  }
}

// This is what `get` claims.
spec fn XorMap.is_answer(self, key: Bits, found: Answer?) -> Bool {
  (if found is some(answer) { @combines_to(answer.sources, key, answer.value) })
    and every ids: [Id] {
      if @gives_key(ids, key) {
        found is some(answer) and @combines_to(ids, key, answer.value)
      }
    }
}

// However long a list of ids is, a short one combines to the same.
proof fn answer_covers(map: XorMap, key: Bits, found: Answer?, ids: [Id]) {
  require map.is_answer(key, found), map.gives_key(ids, key)
  claim found is some(answer) and map.combines_to(ids, key, answer.value)

  picks = map.slots_for_all(ids)
  short = map.ids_in(picks, map.basis.size)
  slots_give_entries(map, ids)
  ids_in_slots(map, picks, picks, map.basis.size)
  prove map.gives_key(short, key)
}
