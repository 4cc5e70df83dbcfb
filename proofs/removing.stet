// Shows which spares can stand in for an entry that's removed.
part of xormap

// A spare can stand in for an entry exactly when it uses that entry's slot.
proof fn stands_in_by_slot(map: XorMap, id: Id) {
  claim every spare: Id {
    map.can_stand_in(spare, id)
      == (map.spares.get(spare) is some(slots)
        and map.basis.slot_of(id) is some(slot)
        and slots.has(slot))
  } by {
    if map.spares.get(spare) is some(slots) {
      if map.basis.slot_of(id) is some(slot) and slots.has(slot) {
        used_slot_is_needed(map, spare, id, slot)
      } else {
        unused_slot_is_not_needed(map, spare, id)
      }
    }
  }
}

proof fn used_slot_is_needed(map: XorMap, spare: Id, id: Id, slot: Size) {
  require map.spares.has(spare),
    map.spares[spare].has(slot),
    slot < map.basis.occupants.size,
    map.basis.occupants[slot] == id
  claim map.can_stand_in(spare, id)

  prove every ids: [Id] {
    if map.are_independent(ids) and map.gives_key(ids, map.entries[spare].key) { ids.has(id) }
  } by {
    basis.slots_give_entries(map.basis, map.entries, map.spares, ids)
    echelon.same_pivots_same_sum(
      map.basis.echelon.rows,
      map.basis.echelon.held,
      map.slots_for_all(ids),
      members(map.spares[spare]),
    )
    basis.only_its_entry_picks_slot(map.basis, map.spares, id, slot, ids)
  }
}

proof fn unused_slot_is_not_needed(map: XorMap, spare: Id, id: Id) {
  require map.spares.has(spare)
  require if map.basis.slot_of(id) is some(slot) { not map.spares[spare].has(slot) }
  claim not map.can_stand_in(spare, id)

  picks = members(map.spares[spare])
  ids = map.basis.ids_in(picks)
  basis.ids_in_slots(map.basis, map.entries, picks)

  // The entries in the spare's own slots give its key, and this entry isn't among them.
  prove map.are_independent(ids)
  prove map.gives_key(ids, map.entries[spare].key)
}

proof fn heir_can_replace(
  heir: Entry,
  slots: FlooredSet,
  others: FlooredSet,
  held: Held,
  slot: Size,
) {
  require slot < sums.slot_limit, is_sum_of(heir, slots, held), is_split(slots, slot, others)
  claim sums.can_replace(held, slot, others, heir)

  sums.sum_differs_at(held, members(slots), held, members(others), slot)
}

// The spares that are left combine to what they did, once the heir has the slot.
proof fn heir_keeps_spares(
  entries: Map<Id, Entry>,
  before: Map<Id, FlooredSet>,
  spares: Map<Id, FlooredSet>,
  held: Held,
  slot: Size,
  others: FlooredSet,
  heir: Entry,
) {
  require are_sums(entries, before, held), sums.can_replace(held, slot, others, heir)
  require every id, slots in spares {
    before.has(id) and sums.is_recited(slots, before[id], slot, others)
  }

  claim are_sums(entries, spares, held.with_entry(slot, heir))

  prove every id, slots in spares {
    is_sum_of(entries[id], slots, held.with_entry(slot, heir))
  } by {
    sums.replacing_keeps_sum(held, slot, others, heir, before[id], slots)
  }
}
