// Shows that retiring finds the cancellers, and that no replacement is contradictory.
part of xormap

proof fn parts_combine(
  whole: XorMap,
  parts: XorMap,
  bits: Bits,
  removed: [Id],
  numbers: [Id],
  ids: [Id],
) {
  require parts.has_parts(whole, bits, removed), numbers.size == ids.size
  require every at, number in numbers { removed.get(Int(number)) == ids[at] }
  decreases ids.size
  claim every bit: Int {
    combined_bit(parts.entries, numbers, :key_bit(bit))
      == (bits.has(bit) and combined_bit(whole.entries, ids, :key_bit(bit)))
  }

  if ids.size > 0 {
    parts_combine(whole, parts, bits, removed, numbers[..ids.size - 1], ids[..ids.size - 1])
  }
}

proof fn answer_gives_recipe(
  whole: XorMap,
  parts: XorMap,
  bits: Bits,
  removed: [Id],
  at: Size,
  part: Bits,
  numbers: [Id],
) {
  require whole.are_leaving(bits, removed), at < removed.size
  require parts.has_parts(whole, bits, removed[..at])
  require is_part(part, whole.entries[removed[at]].key, bits)
  require parts.gives_key(numbers, part), is_ascending(numbers), parts.are_independent(numbers)

  spec older = numbers.map(number => removed[Int(number)])
  claim whole.is_recipe(bits, older + [removed[at]])

  lists.all_ascend(removed)
  parts_combine(whole, parts, bits, removed[..at], numbers, older)
  joined_ids_combine(whole.entries, older, [removed[at]])
}

proof fn no_answer_makes_canceller(
  whole: XorMap,
  parts: XorMap,
  bits: Bits,
  removed: [Id],
  at: Size,
  part: Bits,
) {
  require whole.are_leaving(bits, removed), at < removed.size
  require parts.has_parts(whole, bits, removed[..at])
  require is_part(part, whole.entries[removed[at]].key, bits)
  require parts.is_answer(part, none)
  claim whole.is_canceller(bits, removed[at])

  lists.all_ascend(removed)
  prove every older: Chosen {
    if every each in older.ids { each < removed[at] and whole.leaves(bits, each) } {
      not whole.cancels(bits, older.ids + [removed[at]])
    }
  } by {
    numbers = older.ids.map(id => Id(removed[..at].find(id) else 0))
    parts_combine(whole, parts, bits, removed[..at], numbers, older.ids)
    if parts.gives_key(numbers, part) { answer_covers(parts, part, none, numbers) }
  }
}

// These ids, with each replacement's sources in its place.
spec fn XorMap.traced(self, replacements: [Replacement], ids: [Id]) -> [Id] {
  last = ids.last() else return []
  @traced(replacements, ids[..ids.size - 1]) + @origins(replacements, last)
}

spec fn XorMap.origins(self, replacements: [Replacement], id: Id) -> [Id] {
  at = Int(id) - @stored_count
  if 0 <= at < replacements.size { replacements[at].sources } else { [id] }
}

proof fn tracing_keeps_combination(
  map: XorMap,
  before: XorMap,
  removed: [Id],
  replacements: [Replacement],
  ids: [Id],
) {
  spec traced = before.traced(replacements, ids)

  require map.has_replaced(before, removed, replacements), every id in ids { map.entries.has(id) }
  decreases ids.size

  claim every id in traced { before.entries.has(id) }
  claim every place: Place {
    combined_bit(before.entries, traced, place) == combined_bit(map.entries, ids, place)
  }

  if ids.last() is some(last) {
    earlier = ids[..ids.size - 1]
    origins = before.origins(replacements, last)
    tracing_keeps_combination(map, before, removed, replacements, earlier)
    prove before.combines_to(origins, map.entries[last].key, map.entries[last].value)
    joined_ids_combine(before.entries, before.traced(replacements, earlier), origins)
  }
}

// A replacement and the map's entries all follow from the earlier map, which had one value for
// each key.
proof fn replacement_agrees(
  map: XorMap,
  before: XorMap,
  removed: [Id],
  replacements: [Replacement],
  sources: [Id],
  entry: Entry,
) {
  require map.has_replaced(before, removed, replacements)
  require before.combines_to(sources, entry.key, entry.value)

  claim map.agrees_with(entry)

  prove every ids: [Id] {
    if map.gives_key(ids, entry.key) { map.combines_to(ids, entry.key, entry.value) }
  } by {
    tracing_keeps_combination(map, before, removed, replacements, ids)
    same_key_same_value(before, sources, before.traced(replacements, ids), entry.key)
  }
}
