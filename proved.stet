// Laws about the whole map, and about several calls, which are stated on a function that makes
// them. This file is only here for its proofs, and the package's users can't import it.
import ./xormap { Answer, Bits, Correction, Entry, Id, Insertion, XorMap, is_ascending }

// The entries that `rank` counts really are independent: no combination of them cancels out. By the
// claims of `get`, they also give every key that all the entries do.
pub proof fn independent_entries_never_cancel(map: XorMap, ids: [Id], key: Bits) {
  require ids.size > 0, is_ascending(ids), map.are_independent(ids), map.gives_key(ids, key)
  claim any bit: Int { key.has(bit) }

  xormap.no_independent_entries_cancel(map, ids)
}

// No combination of the replacements cancels out.
pub proof fn replacements_never_cancel(map: XorMap, ids: [Id], key: Bits) {
  require ids.size > 0, is_ascending(ids), map.gives_key(ids, key)
  require every id in ids { map.is_replacement(id) }
  claim any bit: Int { key.has(bit) }

  xormap.no_replacements_cancel(map, ids)
}

// There are never more replacements than the rank. This counts them by removing all the others.
pub fn count_replacements(edit map: XorMap, inserted: [Id]) -> Size {
  proved require every id: Id {
    inserted.has(id) == (map.entry(id) is not none and not map.is_replacement(id))
  }

  claim every id: Id { (map.entry(id) is not none) == (old map).is_replacement(id) }
  claim result == map.size() and result <= (old map).rank()

  _ = map.remove_all(inserted)
  proof xormap.replacements_alone_are_independent(map)
  map.size()
}

// An entry that's stored is read back as it was given.
pub fn insert_then_get(edit map: XorMap, key: Bits, value: [u8]) -> (Insertion, Answer?) {
  claim fails == (value.size != old map.value_size)
  claim if succeeds and result.0 is not :contradictory(_) {
    result.1 is some(answer) and answer.value == value
  }

  insertion = map.insert(key, value)
  after = map.get(key)
  proof if insertion is :new(id, _) | :redundant(id) {
    xormap.entry_combines_to_itself(map, old map, id, key, value)
    if after is some(answer) { xormap.one_value(map, [id], key, answer.value, value) }
  }

  (insertion, after)
}

// No insertion loses or changes a value that the map already gave.
pub fn get_around_insert(edit map: XorMap, key: Bits, inserted: Entry) -> (Answer?, Answer?) {
  claim fails == (inserted.value.size != old map.value_size)
  claim if succeeds { result.0 == (old map).get(key) }
  claim if succeeds and result.0 is some(before) {
    result.1 is some(after) and after.value == before.value
  }

  first = map.get(key)
  insertion = map.insert(inserted.key, inserted.value)
  second = map.get(key)
  proof if first is some(before) {
    if insertion is :new(id, _) | :redundant(id) {
      xormap.change_keeps_combination(map, old map, id, before.sources, key, before.value)
    }

    if second is some(after) {
      xormap.one_value(map, before.sources, key, before.value, after.value)
    }
  }

  (first, second)
}

// Removing one entry loses nothing that the others gave, and changes none of their values.
pub fn remove_then_get(edit map: XorMap, id: Id, key: Bits, others: [Id], value: [u8]) -> Answer? {
  claim if (old map).combines_to(others, key, value) and not others.has(id) {
    result is some(answer)
      and map.combines_to(others, key, answer.value)
      and map.combines_to(others, key, value)
  }

  claim if result is some(answer) { not answer.sources.has(id) }

  _ = map.remove(id)
  proof if (old map).combines_to(others, key, value) and not others.has(id) {
    xormap.change_keeps_combination(map, old map, id, others, key, value)
  }

  map.get(key)
}

// Whether or not a correction is made, the same keys have answers, and cite the same entries. If it
// is, a single bit is listed just when its answer has changed, and with the value that it now has.
pub fn get_around_correct(
  edit map: XorMap,
  id: Id,
  value: [u8],
  key: Bits,
) -> (Answer?, Correction, Answer?) {
  claim fails == (value.size != old map.value_size)
  claim if succeeds {
    result.0 == (old map).get(key) and result.2?.sources == result.0?.sources
  }

  claim if succeeds and result.1 is :corrected(_, changed) {
    every bit: Size {
      if xormap.is_only(key, bit) {
        xormap.lists_bit(changed, bit) == (result.2?.value != result.0?.value)
      }
    }
  }

  claim if succeeds and result.1 is :corrected(_, changed) {
    every each in changed {
      if xormap.is_only(key, each.bit) { result.2?.value == each.value }
    }
  }

  first = map.get(key)
  correction = map.correct(id, value)
  second = map.get(key)
  proof if correction is :corrected(_, changed) {
    xormap.citations_stay(map, old map, id, value, key, second, first)
    xormap.listed_values_are_answers(map, key, second, changed)
    xormap.changed_answers_are_listed(map, old map, key, second, first, changed)
  }

  (first, correction, second)
}

// Retiring forgets the retired bits and nothing else.
pub fn get_around_retire(edit map: XorMap, bits: Bits, key: Bits) -> (Answer?, Answer?) {
  claim result.0 == (old map).get(key)
  claim if key.has_any(bits) { result.1 is none } else { result.1?.value == result.0?.value }

  first = map.get(key)
  retirement = map.retire(bits)
  second = map.get(key)
  proof xormap.answers_agree(map, old map, bits, retirement, [], map, old map, key, second, first)
  (first, second)
}

// Retiring costs the inserted entries no backup. This removes the same ones from a map, and from a
// copy of it whose bits have been retired.
pub fn remove_with_and_without_retiring(
  edit map: XorMap,
  bits: Bits,
  stayed: [Id],
  key: Bits,
) -> (Answer?, Answer?) {
  proved require every id in stayed {
    map.entry(id) is not none and not map.is_replacement(id) and not map.leaves(bits, id)
  }

  claim map.has_replaced(old map, stayed, []) and result.0 == map.get(key)
  claim if key.has_any(bits) { result.1 is none } else { result.1?.value == result.0?.value }

  var retired = copy map
  retirement = retired.retire(bits)
  spec after = retired
  _ = map.remove_all(stayed)
  _ = retired.remove_all(stayed)
  first = map.get(key)
  second = retired.get(key)
  proof xormap.answers_agree(
    after,
    old map,
    bits,
    retirement,
    stayed,
    retired,
    map,
    key,
    second,
    first,
  )
  (first, second)
}
