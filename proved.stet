// Laws about the whole map, and about several calls, which are stated on a function that makes
// them. This file is only here for its proofs, and the package's users can't import it.
import ./xormap { Answer, Bits, Id, XorMap, is_ascending }

// The entries that `rank` counts really are independent: no combination of them cancels out. By the
// claims of `get`, they also give every key that all the entries do.
pub proof fn independent_entries_never_cancel(map: XorMap, ids: [Id], key: Bits) {
  require ids.size > 0, is_ascending(ids), map.are_independent(ids), map.gives_key(ids, key)
  claim any bit: Int { key.has(bit) }

  xormap.nothing_cancels(map, ids)
}

// Removing one entry loses nothing that the others gave, and changes none of their values.
pub fn remove_then_get(edit map: XorMap, id: Id, key: Bits, others: [Id], value: [u8]) -> Answer? {
  claim if (old map).combines_to(others, key, value) and not others.has(id) {
    result is some(answer)
      and map.combines_to(others, key, answer.value)
      and map.combines_to(others, key, value)
  }

  claim if result is some(answer) { not answer.sources.has(id) }

  _ = map.remove(id)
  proof xormap.others_are_unaffected(map, old map, id, others)
  map.get(key)
}
