// Ties the map's entries and ids to the slots that elimination works on.
part of xormap

// The set is made of this slot and the others.
spec fn is_split(slots: FlooredSet, slot: Size, others: FlooredSet) -> Bool {
  slots.has(slot) and every each: Int { others.has(each) == (each != slot and slots.has(each)) }
}

spec fn is_newest_using(spares: Map<Id, FlooredSet>, slot: Size, newest: Id) -> Bool {
  spares.has(newest) and spares[newest].has(slot) and every id, slots in spares {
    if slots.has(slot) { id <= newest }
  }
}

// A change to a slot that no spare uses leaves each one the sum of its slots.
proof fn other_slot_keeps_spares(
  entries: Map<Id, Entry>,
  spares: Map<Id, FlooredSet>,
  held: Held,
  new_held: Held,
  slot: Size,
) {
  require slot < sums.slot_limit, are_sums(entries, spares, held)
  require every _, slots in spares { not slots.has(slot) }
  require every other: Int {
    other == slot or identical(held.get(other), new_held.get(other))
  }

  claim are_sums(entries, spares, new_held)

  prove every id, slots in spares { is_sum_of(entries[id], slots, new_held) } by {
    sums.sum_differs_at(held, members(slots), new_held, members(slots), slot)
  }
}

// A list of the ids in some slots combines to the same as the slots do.
proof fn ids_combine_as_slots(
  entries: Map<Id, Entry>,
  held: Held,
  picks: SpecSet<Int>,
  slots: [Size],
  ids: [Id],
) {
  require ids.size == slots.size
  require every i in 0..slots.size {
    every j in 0..i { slots[j] < slots[i] }
  }

  require every slot: Int {
    picks.has(slot) == any each in slots { each == slot }
  }

  require every at, slot in slots {
    slot < sums.slot_limit and held.has(slot) and identical(held.get(slot), entries.get(ids[at]))
  }

  decreases slots.size
  claim every place: Place { combined_bit(entries, ids, place) == sum(held, picks, place) }

  if slots.size > 0 {
    last = slots.size - 1
    ids_combine_as_slots(entries, held, picks.without(slots[last]), slots[..last], ids[..last])
    sums.sum_differs_at(held, picks, held, picks.without(slots[last]), slots[last])
  }
}

internal proof fn entry_combines_to_itself(
  map: XorMap,
  before: XorMap,
  id: Id,
  key: Bits,
  value: [u8],
) {
  require map.has_gained(before, id, key, value)
  claim map.combines_to([id], key, value)
}
