// Lemmas on a basis's slots. Most turn a set of them into a list of ids that combines to the same,
// or back again.
part of basis

// The ids in the picked slots.
pub spec fn Basis.ids_in(self, picks: SpecSet<Int>) -> [Id] { @ids_below(picks, @occupants.size) }

spec fn Basis.ids_below(self, picks: SpecSet<Int>, end: Size) -> [Id] {
  if end == 0 { return [] }
  earlier = @ids_below(picks, end - 1)
  if picks.has(end - 1) and end <= @occupants.size and @occupants[end - 1] is some(id) {
    earlier + [id]
  } else {
    earlier
  }
}

pub proof fn ids_in_slots(basis: Basis, entries: Map<Id, Entry>, picks: SpecSet<Int>) {
  spec ids = basis.ids_in(picks)

  require basis.belongs_to(entries)

  claim ids.size <= basis.occupants.size
  claim every id in ids { basis.slot_of(id) is some(slot) and picks.has(slot) }
  claim every place: Place {
    combined_bit(entries, ids, place) == sum(basis.echelon.held, picks, place)
  }

  ids_in_slots_below(basis, entries, picks, picks, basis.occupants.size)
}

proof fn ids_in_slots_below(
  basis: Basis,
  entries: Map<Id, Entry>,
  picks: SpecSet<Int>,
  below: SpecSet<Int>,
  end: Size,
) {
  spec ids = basis.ids_below(picks, end)
  spec held = basis.echelon.held

  require basis.belongs_to(entries), end <= basis.occupants.size
  require every slot: Int {
    if held.has(slot) { below.has(slot) == (picks.has(slot) and slot < end) }
  }

  decreases end

  claim ids.size <= end
  claim every id in ids { basis.slot_of(id) is some(slot) and picks.has(slot) }
  claim every place: Place { combined_bit(entries, ids, place) == sum(held, below, place) }

  if end > 0 {
    ids_in_slots_below(basis, entries, picks, below.without(end - 1), end - 1)
    sums.sum_differs_at(held, below, held, below.without(end - 1), end - 1)
  } else {
    sums.sum_of_nothing(held, below)
  }
}

// The slots whose entries combine to this one, which is either a spare or in a slot itself.
spec fn Basis.slots_for(self, spares: Map<Id, FlooredSet>, id: Id) -> SpecSet<Int> {
  if spares.get(id) is some(slots) { return members(slots) }
  if @slot_of(id) is some(slot) { SpecSet<Int>().with_key(slot) } else { SpecSet<Int>() }
}

pub spec fn Basis.slots_for_all(self, spares: Map<Id, FlooredSet>, ids: [Id]) -> SpecSet<Int> {
  last = ids.last() else return SpecSet<Int>()
  sums.toggled(@slots_for_all(spares, ids[..ids.size - 1]), @slots_for(spares, last))
}

proof fn slots_give_entry(
  basis: Basis,
  entries: Map<Id, Entry>,
  spares: Map<Id, FlooredSet>,
  id: Id,
) {
  require basis.belongs_to(entries), are_sums(entries, spares, basis.echelon.held)
  require basis.has(id) or spares.has(id)
  claim entries.get(id) is some(entry) and every place: Place {
    sum(basis.echelon.held, basis.slots_for(spares, id), place)
      == has_bit(entry.key, entry.value, place)
  }

  held = basis.echelon.held
  if not spares.has(id) and basis.slot_of(id) is some(slot) {
    sums.sum_of_nothing(held, SpecSet<Int>())
    sums.sum_differs_at(held, SpecSet<Int>(), held, basis.slots_for(spares, id), slot)
  }
}

pub proof fn slots_give_entries(
  basis: Basis,
  entries: Map<Id, Entry>,
  spares: Map<Id, FlooredSet>,
  ids: [Id],
) {
  spec held = basis.echelon.held
  spec picks = basis.slots_for_all(spares, ids)

  require basis.belongs_to(entries), are_sums(entries, spares, basis.echelon.held)
  require every id in ids { basis.has(id) or spares.has(id) }
  decreases ids.size

  claim every place: Place { sum(held, picks, place) == combined_bit(entries, ids, place) }

  if ids.last() is some(last) {
    earlier = ids[..ids.size - 1]
    slots_give_entries(basis, entries, spares, earlier)
    slots_give_entry(basis, entries, spares, last)
    sums.sum_of_toggled(
      held,
      basis.slots_for_all(spares, earlier),
      basis.slots_for(spares, last),
      picks,
    )
  } else {
    sums.sum_of_nothing(held, picks)
  }
}

// Unless a listed spare uses a slot, it's picked just if its entry is listed an odd number of
// times.
pub proof fn only_its_entry_picks_slot(
  basis: Basis,
  spares: Map<Id, FlooredSet>,
  id: Id,
  slot: Size,
  ids: [Id],
) {
  require slot < basis.occupants.size, basis.occupants[slot] == id, not spares.has(id)
  require every each in ids { not (spares.get(each) is some(slots) and slots.has(slot)) }
  decreases ids.size
  claim basis.slots_for_all(spares, ids).has(slot) == (ids.count_of(id) % 2 == 1)

  if ids.size > 0 {
    only_its_entry_picks_slot(basis, spares, id, slot, ids[..ids.size - 1])
  }
}

// If some of the entries canceled out, they'd have no pivot, though they pick the last one's slot.
pub proof fn nothing_cancels(basis: Basis, entries: Map<Id, Entry>, ids: [Id]) {
  require basis.belongs_to(entries), basis.has_all(ids)
  require ids.size > 0, not ids[..ids.size - 1].has(ids[ids.size - 1])
  claim any bit: Int { combined_bit(entries, ids, :key_bit(bit)) }

  last = ids[ids.size - 1]
  no_spares = Map<Id, FlooredSet>()
  if (every bit: Int { not combined_bit(entries, ids, :key_bit(bit)) })
      and basis.slot_of(last) is some(slot) {
    slots_give_entries(basis, entries, no_spares, ids)
    only_its_entry_picks_slot(basis, no_spares, last, slot, ids)

    // This is the contradiction, since a combination with no pivot picks no slot.
    echelon.no_pivot_no_entry(
      basis.echelon.rows,
      basis.echelon.held,
      basis.slots_for_all(no_spares, ids),
    )
  }
}

// A change to a slot that no spare uses leaves each one the sum of its slots.
pub proof fn other_slot_keeps_spares(
  entries: Map<Id, Entry>,
  spares: Map<Id, FlooredSet>,
  held: Held,
  new_held: Held,
  slot: Size,
) {
  require slot < sums.slot_limit, are_sums(entries, spares, held)
  require every _, slots in spares { not slots.has(slot) }
  require every other: Int {
    other == slot or identical(held.get(other), new_held.get(other))
  }

  claim are_sums(entries, spares, new_held)

  prove every id, slots in spares { is_sum_of(entries[id], slots, new_held) } by {
    sums.sum_differs_at(held, members(slots), new_held, members(slots), slot)
  }
}
