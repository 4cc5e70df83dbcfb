// Describes the independent entries by their ids, where elimination knows them by their slots.
part of xormap

// The ids in the picked slots below `end`.
spec fn XorMap.ids_in(self, picks: SpecSet<Int>, end: Size) -> [Id] {
  if end == 0 { return [] }
  earlier = @ids_in(picks, end - 1)
  if picks.has(end - 1) and end <= @basis.size and @basis[end - 1] is some(id) {
    earlier + [id]
  } else {
    earlier
  }
}

proof fn ids_in_slots(map: XorMap, picks: SpecSet<Int>, below: SpecSet<Int>, end: Size) {
  spec ids = map.ids_in(picks, end)
  spec held = map.echelon.held

  require end <= map.basis.size
  require every slot: Int {
    if held.has(slot) { below.has(slot) == (picks.has(slot) and slot < end) }
  }

  decreases end

  claim ids.size <= end
  claim every id in ids { map.basis.find(id) is some(slot) and picks.has(slot) }
  claim every place: Place {
    combined_bit(map.entries, ids, place) == sum(held, below, place)
  }

  if end > 0 {
    ids_in_slots(map, picks, below.without(end - 1), end - 1)
    sums.sum_differs_at(held, below, held, below.without(end - 1), end - 1)
  } else {
    sums.sum_of_nothing(held, below)
  }
}

// Independent entries only ever pick their own slots.
proof fn picked_slot_is_listed(map: XorMap, ids: [Id], slot: Size) {
  require map.are_independent(ids), slot < map.basis.size
  decreases ids.size
  claim if map.slots_for_all(ids).has(slot) { map.basis[slot] is some(id) and ids.has(id) }

  if ids.size > 0 { picked_slot_is_listed(map, ids[..ids.size - 1], slot) }
}

// A spare can stand in for an entry exactly when it uses that entry's slot.
proof fn stands_in_by_slot(map: XorMap, id: Id) {
  claim every spare: Id {
    map.can_stand_in(spare, id)
      == (map.spares.get(spare) is some(slots)
        and map.basis.find(id) is some(slot)
        and slots.has(slot))
  } by {
    if map.spares.get(spare) is some(slots) {
      if map.basis.find(id) is some(slot) and slots.has(slot) {
        used_slot_is_needed(map, spare, id, slot)
      } else {
        unused_slot_is_not_needed(map, spare, id)
      }
    }
  }
}

proof fn used_slot_is_needed(map: XorMap, spare: Id, id: Id, slot: Size) {
  require map.spares.has(spare),
    map.spares[spare].has(slot),
    slot < map.basis.size,
    map.basis[slot] == id
  claim map.can_stand_in(spare, id)

  prove every ids: [Id] {
    if map.are_independent(ids) and map.gives_key(ids, map.entries[spare].key) { ids.has(id) }
  } by {
    slots_give_entries(map, ids)
    echelon.same_pivots_same_sum(
      map.echelon.rows,
      map.echelon.held,
      map.slots_for_all(ids),
      members(map.spares[spare]),
    )
    picked_slot_is_listed(map, ids, slot)
  }
}

proof fn unused_slot_is_not_needed(map: XorMap, spare: Id, id: Id) {
  require map.spares.has(spare)
  require if map.basis.find(id) is some(slot) { not map.spares[spare].has(slot) }
  claim not map.can_stand_in(spare, id)

  picks = members(map.spares[spare])
  ids = map.ids_in(picks, map.basis.size)
  ids_in_slots(map, picks, picks, map.basis.size)

  // The entries in the spare's own slots give its key, and this entry isn't among them.
  prove map.are_independent(ids)
  prove map.gives_key(ids, map.entries[spare].key)
}

// An independent entry that's listed once picks its slot.
proof fn listed_slot_is_picked(map: XorMap, ids: [Id], slot: Size) {
  require map.are_independent(ids), is_ascending(ids), ids.size > 0
  require slot < map.basis.size, map.basis[slot] == ids[ids.size - 1]
  claim map.slots_for_all(ids).has(slot)

  earlier = ids[..ids.size - 1]
  picked_slot_is_listed(map, earlier, slot)
}

// If some independent entries canceled out, they'd have no pivot, though they pick a slot.
internal proof fn nothing_cancels(map: XorMap, ids: [Id]) {
  require map.are_independent(ids), is_ascending(ids), ids.size > 0
  claim any bit: Int { combined_bit(map.entries, ids, :key_bit(bit)) }

  if (every bit: Int { not combined_bit(map.entries, ids, :key_bit(bit)) })
      and map.basis.find(ids[ids.size - 1]) is some(slot) {
    slots_give_entries(map, ids)
    listed_slot_is_picked(map, ids, slot)
    echelon.no_pivot_no_entry(map.echelon.rows, map.echelon.held, map.slots_for_all(ids))
  }
}

// The entries that aren't independent are just the spares, which leaves one entry for each row.
proof fn count_independent(map: XorMap) {
  claim map.entries.keys().count(id => map.is_independent(id)) == map.echelon.rows.size

  redundant = map.entries.keys().filter(id => not map.is_independent(id))
  pigeonhole(redundant, id => id, map.spares.keys())
  pigeonhole(map.spares.keys(), id => id, redundant)
}
