// Laws about several calls, each stated on a function that makes them. This file is only here for
// its proofs, and the package's users can't import it.
import ./xormap { Answer, Bits, Id, XorMap }

// Removing one entry loses nothing that the others gave, and changes none of their values.
pub fn remove_then_get(edit map: XorMap, id: Id, key: Bits, others: [Id], value: [u8]) -> Answer? {
  claim if (old map).combines_to(others, key, value) and not others.has(id) {
    result is some(answer)
      and map.combines_to(others, key, answer.value)
      and map.combines_to(others, key, value)
  }

  claim if result is some(answer) { not answer.sources.has(id) }

  _ = map.remove(id)
  proof xormap.others_are_unaffected(map, old map, id, others)
  map.get(key)
}
