// Finds the spare that stands in for a removed entry, which is called its heir.
part of xormap

// Takes out a spare that uses the slot, to be its next entry, and returns it with its other slots.
// The slot's old entry is the exclusive-or of all those, so the spares that used it now use them.
fn take_heir(edit spares: Map<Id, FlooredSet>, slot: Size) -> (Id, FlooredSet)? {
  claim match result {
    none => identical(spares, old spares) and every _, slots in spares { not slots.has(slot) }
    some((heir, others)) => is_newest_using(old spares, slot, heir)
      and is_split((old spares)[heir], slot, others)
      and spares.size == old spares.size - 1
      and (every id: Id { spares.has(id) == (id != heir and (old spares).has(id)) })
      and every id, slots in spares { sums.is_recited(slots, (old spares)[id], slot, others) }
  }

  heir = try newest_spare_using(spares, slot)
  var others = spares.swap_remove(heir) else panic("the heir is a spare")
  others.remove(slot)
  for _, edit slots in spares { echelon.recite(edit slots, slot, others) }
  (heir, others)
}

// Any spare that uses the slot could take it. The newest suits callers who remove their oldest
// entries, since it puts off the next of these searches for longest.
fn newest_spare_using(spares: Map<Id, FlooredSet>, slot: Size) -> Id? {
  claim if result is some(id) { is_newest_using(spares, slot, id) }
  claim if result is none {
    every _, slots in spares { not slots.has(slot) }
  }

  spares.filter_map((id, slots) => if slots.has(slot) { id } else { none }).max()
}

// Claims are written in terms of the definitions below, which are never compiled.

// The spare is a redundant entry whose key the independent ones can't give without this one.
pub spec fn XorMap.can_stand_in(self, spare: Id, id: Id) -> Bool {
  opaque
  @entries.get(spare) is some(entry) and not @is_independent(spare) and every ids: [Id] {
    if @are_independent(ids) and @gives_key(ids, entry.key) { ids.has(id) }
  }
}

// An entry's heir is the newest of those that can stand in for it.
pub spec fn XorMap.is_heir(self, heir: Id, id: Id) -> Bool {
  @can_stand_in(heir, id) and every other: Id {
    if @can_stand_in(other, id) { other <= heir }
  }
}

// The set is made of this slot and the others.
spec fn is_split(slots: FlooredSet, slot: Size, others: FlooredSet) -> Bool {
  slots.has(slot) and every each: Int { others.has(each) == (each != slot and slots.has(each)) }
}

spec fn is_newest_using(spares: Map<Id, FlooredSet>, slot: Size, newest: Id) -> Bool {
  spares.has(newest) and spares[newest].has(slot) and every id, slots in spares {
    if slots.has(slot) { id <= newest }
  }
}
