// Lemmas on how elimination keeps a pivot in every combination of the entries.
part of echelon

// Two combinations that have the same pivots are the same in every bit of their keys and values.
pub proof fn same_pivots_same_sum(
  rows: Map<Size, Row>,
  held: Held,
  a: SpecSet<Int>,
  b: SpecSet<Int>,
) {
  require pivots_tell_apart(rows, held)
  require every pivot, _ in rows {
    sum(held, a, :key_bit(pivot)) == sum(held, b, :key_bit(pivot))
  }

  claim every slot: Int {
    if held.has(slot) { a.has(slot) == b.has(slot) }
  }

  claim every place: Place { sum(held, a, place) == sum(held, b, place) }

  difference = sums.toggled(a, b)
  sums.sum_of_toggled(held, a, b, difference)

  // Their difference has no pivot, so it has no entry.
  no_pivot_no_entry(rows, held, difference)
}

pub proof fn no_pivot_no_entry(rows: Map<Size, Row>, held: Held, picks: SpecSet<Int>) {
  require pivots_tell_apart(rows, held), has_no_pivot(rows, held, picks)
  claim sums.picks_nothing(held, picks)
}

// A combination with the new entry and none of the old pivots can only be the new row.
proof fn adding_tells_apart(
  rows: Map<Size, Row>,
  new_rows: Map<Size, Row>,
  held: Held,
  slot: Size,
  entry: Entry,
  added: Row,
  pivot: Size,
) {
  spec new_held = held.with_entry(slot, entry)

  require pivots_tell_apart(rows, held), slot < sums.slot_limit, not held.has(slot)
  require added.is_sum(new_held), added.slots.has(slot), added.bits.has(pivot), new_rows.has(pivot)
  require every bit, _ in rows { new_rows.has(bit) and not added.bits.has(bit) }

  claim pivots_tell_apart(new_rows, new_held)

  prove every picks: SpecSet<Int> {
    if has_no_pivot(new_rows, new_held, picks) { sums.picks_nothing(new_held, picks) }
  } by {
    if picks.has(slot) {
      difference = sums.toggled(picks, members(added.slots))
      sums.sum_of_toggled(new_held, picks, members(added.slots), difference)
      sums.sum_differs_at(held, difference, new_held, difference, slot)
      no_pivot_no_entry(rows, held, difference)

      // So it's the new row, and has the new pivot after all.
      prove sum(new_held, picks, :key_bit(pivot))
    } else {
      sums.sum_differs_at(held, picks, new_held, picks, slot)
    }
  }
}

// A combination with the new entry equals one with the entry that it replaced.
proof fn replacing_tells_apart(
  rows: Map<Size, Row>,
  new_rows: Map<Size, Row>,
  held: Held,
  slot: Size,
  others: FlooredSet,
  entry: Entry,
) {
  spec new_held = held.with_entry(slot, entry)

  require pivots_tell_apart(rows, held), sums.can_replace(held, slot, others, entry)
  require every bit, _ in rows { new_rows.has(bit) }

  claim pivots_tell_apart(new_rows, new_held)

  prove every picks: SpecSet<Int> {
    if has_no_pivot(new_rows, new_held, picks) { sums.picks_nothing(new_held, picks) }
  } by {
    sums.sum_differs_at(held, picks, new_held, picks, slot)
    if picks.has(slot) {
      before = sums.toggled(picks, members(others))
      sums.sum_of_toggled(held, picks, members(others), before)

      // That one had no pivot either, though it picked the slot.
      no_pivot_no_entry(rows, held, before)
    }
  }
}

// Pivots are bits of keys, so a value makes no difference.
proof fn same_key_tells_apart(rows: Map<Size, Row>, held: Held, slot: Size, entry: Entry) {
  spec new_held = held.with_entry(slot, entry)

  require pivots_tell_apart(rows, held), slot < sums.slot_limit
  require held.has(slot), identical(held[slot].key, entry.key)

  claim pivots_tell_apart(rows, new_held)

  prove every picks: SpecSet<Int> {
    if has_no_pivot(rows, new_held, picks) { sums.picks_nothing(new_held, picks) }
  } by {
    sums.sum_differs_at(held, picks, new_held, picks, slot)
  }
}

// The only combination whose one pivot was the dropped row's is that row, which needs the slot.
proof fn dropping_tells_apart(
  rows: Map<Size, Row>,
  new_rows: Map<Size, Row>,
  held: Held,
  slot: Size,
  pivot: Size,
) {
  spec new_held = held.without(slot)

  require pivots_tell_apart(rows, held), are_reduced(rows), slot < sums.slot_limit
  require rows.has(pivot), rows[pivot].is_sum(held), rows[pivot].slots.has(slot)
  require every bit, _ in rows { bit == pivot or new_rows.has(bit) }

  claim pivots_tell_apart(new_rows, new_held)

  prove every picks: SpecSet<Int> {
    if has_no_pivot(new_rows, new_held, picks) { sums.picks_nothing(new_held, picks) }
  } by {
    before = picks.without(slot)
    sums.sum_differs_at(held, before, new_held, picks, slot)
    if sum(held, before, :key_bit(pivot)) {
      same_pivots_same_sum(rows, held, before, members(rows[pivot].slots))
    }
  }
}

// Otherwise the rows could cancel every pivot of the slot's entry, and leave the slot picked.
proof fn some_row_cites(echelon: Echelon, slot: Size) {
  require slot < sums.slot_limit, echelon.held.has(slot)
  claim not every _, row in echelon.rows { not row.slots.has(slot) }

  if every _, row in echelon.rows { not row.slots.has(slot) } {
    pivots = echelon.rows.keys()
    canceling_keeps_slot(echelon, slot, pivots)

    // This is the contradiction, since that combination picks the slot.
    no_pivot_no_entry(echelon.rows, echelon.held, echelon.canceled(slot, pivots))
  }
}

// The slot, and the slots of whichever rows it takes to cancel these pivots from its entry.
spec fn Echelon.canceled(self, slot: Size, pivots: [Size]) -> SpecSet<Int> {
  last = pivots.last() else return SpecSet<Int>().with_key(slot)
  picks = @canceled(slot, pivots[..pivots.size - 1])
  if sum(@held, picks, :key_bit(last)) and @rows.get(last) is some(row) {
    sums.toggled(picks, members(row.slots))
  } else {
    picks
  }
}

proof fn canceling_keeps_slot(echelon: Echelon, slot: Size, pivots: [Size]) {
  spec picks = echelon.canceled(slot, pivots)

  require every _, row in echelon.rows { not row.slots.has(slot) }
  require every pivot in pivots { echelon.rows.has(pivot) }
  decreases pivots.size

  claim picks.has(slot) and every pivot in pivots { not sum(echelon.held, picks, :key_bit(pivot)) }

  if pivots.last() is some(last) {
    earlier = pivots[..pivots.size - 1]
    canceling_keeps_slot(echelon, slot, earlier)
    before = echelon.canceled(slot, earlier)
    if sum(echelon.held, before, :key_bit(last)) {
      sums.sum_of_toggled(echelon.held, before, members(echelon.rows[last].slots), picks)
    }
  }
}
