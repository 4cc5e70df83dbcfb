import xormap { Bits, Id, XorMap }

// Returns the new map, and each entry's new id under its old one.
fn rebuilt(map: XorMap) -> (XorMap, Map<Id, Id>) {
  var fresh = XorMap.new(map.value_size), new_ids = Map<Id, Id>()
  for id in map.ids() {
    entry = map.entry(id) else panic("each id has an entry")
    match fresh.insert(entry.key, entry.value) {
      :new(new_id, _) | :redundant(new_id) => new_ids[id] = new_id
      :contradictory(_) => panic("the entries of one map agree")
    }
  }

  (fresh, new_ids)
}

fn main() {
  var map = XorMap.new(1)
  for bit in 0..3 { _ = map.insert(Bits.of([bit]), [10]) }
  _ = map.remove(0)
  var kept = Id(1)  // This is the entry for bit 1.

  (fresh, new_ids) = rebuilt(map)
  map = fresh
  kept = new_ids[kept]
  if map.correct(kept, [11]) is :corrected(_, changed) {
    Console.print("corrected bit {changed[0].bit}")
  }
}
