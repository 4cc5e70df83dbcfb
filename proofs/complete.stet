// Shows that a lookup finds every combination of the entries, including the redundant ones.
part of xormap

// The slots whose entries combine to the same as these do.
spec fn XorMap.slots_for_all(self, ids: [Id]) -> SpecSet<Int> { @basis.slots_for_all(@spares, ids) }

// Any entries that combine to a key have its pivots, and so do the slots that reducing it took.
proof fn reducing_finds_all(map: XorMap, key: Bits, rest: Row) {
  spec held = map.basis.echelon.held

  require rest.is_rest_of(key, held)
  require every pivot, _ in map.basis.echelon.rows { not rest.bits.has(pivot) }

  claim every ids: [Id] {
    if map.gives_key(ids, key) {
      every place: Place {
        combined_bit(map.entries, ids, place) == sum(held, members(rest.slots), place)
      }
    }
  } by {
    basis.slots_give_entries(map.basis, map.entries, map.spares, ids)
    echelon.same_pivots_same_sum(
      map.basis.echelon.rows,
      held,
      map.slots_for_all(ids),
      members(rest.slots),
    )
  }
}

// A single bit that reduces to nothing has to be a pivot, and then it's the whole of that row.
proof fn reducing_finds_bits(map: XorMap, key: Bits, rest: Row) {
  spec held = map.basis.echelon.held
  spec rows = map.basis.echelon.rows

  require rest.is_rest_of(key, held), every pivot, _ in rows { not rest.bits.has(pivot) }

  claim every bit: Size {
    if is_only(key, bit) {
      map.knows_bit(bit) == every each: Int { not rest.bits.has(each) }
    }
  } by {
    if rows.get(bit) is some(row) {
      echelon.same_pivots_same_sum(rows, held, members(row.slots), members(rest.slots))
      prove every each: Int { rest.bits.has(each) == (key.has(each) != row.bits.has(each)) }
    } else {
      sums.sum_of_nothing(held, members(rest.slots))
    }
  }
}

// This is what `get` claims.
spec fn XorMap.is_answer(self, key: Bits, found: Answer?) -> Bool {
  (if found is some(answer) { @combines_to(answer.sources, key, answer.value) })
    and every ids: [Id] {
      if @gives_key(ids, key) {
        found is some(answer) and @combines_to(ids, key, answer.value)
      }
    }
}

// However long a list of ids is, a short one combines to the same.
proof fn answer_covers(map: XorMap, key: Bits, found: Answer?, ids: [Id]) {
  require map.is_answer(key, found), map.gives_key(ids, key)
  claim found is some(answer) and map.combines_to(ids, key, answer.value)

  picks = map.slots_for_all(ids)
  short = map.basis.ids_in(picks)
  basis.slots_give_entries(map.basis, map.entries, map.spares, ids)
  basis.ids_in_slots(map.basis, map.entries, picks)
  prove map.gives_key(short, key)
}

// The entries that aren't independent are just the spares, which leaves one entry for each row.
proof fn count_independent(map: XorMap) {
  claim map.entries.keys().count(id => map.is_independent(id)) == map.basis.echelon.rows.size

  redundant = map.entries.keys().filter(id => not map.is_independent(id))
  pigeonhole(redundant, id => id, map.spares.keys())
  pigeonhole(map.spares.keys(), id => id, redundant)
}

internal proof fn no_independent_entries_cancel(map: XorMap, ids: [Id]) {
  require map.are_independent(ids), is_ascending(ids), ids.size > 0
  claim any bit: Int { combined_bit(map.entries, ids, :key_bit(bit)) }

  basis.nothing_cancels(map.basis, map.entries, ids)
}
