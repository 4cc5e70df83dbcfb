// General facts about the exclusive-or of a list of entries.
part of xormap

// A combination depends only on its own entries.
proof fn same_entries_combine(a: Map<Id, Entry>, b: Map<Id, Entry>, ids: [Id]) {
  require every id in ids { identical(a.get(id), b.get(id)) }
  decreases ids.size
  claim every place: Place { combined_bit(a, ids, place) == combined_bit(b, ids, place) }

  if ids.size > 0 { same_entries_combine(a, b, ids[..ids.size - 1]) }
}

// So it outlasts a change to any other entry. This is for proved.stet, which can't see the entries.
internal proof fn change_keeps_combination(
  map: XorMap,
  before: XorMap,
  id: Id,
  ids: [Id],
  key: Bits,
  value: [u8],
) {
  require map.keeps_all_but(before, id), before.combines_to(ids, key, value), not ids.has(id)
  claim map.combines_to(ids, key, value)

  same_entries_combine(map.entries, before.entries, ids)
}

proof fn joined_ids_combine(entries: Map<Id, Entry>, a: [Id], b: [Id]) {
  claim every place: Place {
    combined_bit(entries, a + b, place)
      == (combined_bit(entries, a, place) != combined_bit(entries, b, place))
  }
}

proof fn copies_cancel_in_pairs(entries: Map<Id, Entry>, ids: [Id], id: Id) {
  decreases ids.size
  claim every place: Place {
    combined_bit(entries, ids, place)
      == (combined_bit(entries, ids.filter(each => each != id), place)
        != (ids.count_of(id) % 2 == 1 and combined_bit(entries, [id], place)))
  }

  if ids.size > 0 { copies_cancel_in_pairs(entries, ids[..ids.size - 1], id) }
}

proof fn one_more_value(entries: Map<Id, Entry>, ids: [Id], before: [u8], after: [u8]) {
  require ids.size > 0, entries.has(ids[ids.size - 1])

  spec last = entries[ids[ids.size - 1]].value

  require before.size == last.size, after.size == last.size
  require every at, byte in after { byte == before[at] ^ last[at] }
  require values_combine_to(entries, ids[..ids.size - 1], before)

  claim values_combine_to(entries, ids, after)
}

// The claims describe a value one bit at a time, and that leaves only one value.
internal proof fn one_value(map: XorMap, ids: [Id], key: Bits, a: [u8], b: [u8]) {
  require map.combines_to(ids, key, a), map.combines_to(ids, key, b)
  claim a == b
}

// No two combinations give a key different values.
proof fn same_key_same_value(map: XorMap, a: [Id], b: [Id], key: Bits) {
  require map.gives_key(a, key), map.gives_key(b, key)
  claim every place: Place {
    combined_bit(map.entries, a, place) == combined_bit(map.entries, b, place)
  }

  basis.slots_give_entries(map.basis, map.entries, map.spares, a)
  basis.slots_give_entries(map.basis, map.entries, map.spares, b)
  echelon.same_pivots_same_sum(
    map.basis.echelon.rows,
    map.basis.echelon.held,
    map.slots_for_all(a),
    map.slots_for_all(b),
  )
}
