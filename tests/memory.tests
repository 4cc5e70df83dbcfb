// Checks that a far bit takes memory only while an entry has it.
import random
import tasks
import xormap { Bits, Id, XorMap }
import ./measuring { counted, memory_left, near_key }

// A set that has ever had this bit takes a megabyte.
const far_bit = 1 << 23

// This is plenty for a map with a few hundred keys of 64 bits.
const small_map_bytes = 100_000

test "a far bit costs nothing once its entry is removed" {
  is_still_in_key = each(true, false)
  tasks.isolated(limits: counted, () => {
    start = memory_left()
    var rng = random.new(1), map = XorMap.new(0)
    for number in 0..32 {
      var key = near_key(edit rng)
      if number == 0 {
        key.add(far_bit)
        if not is_still_in_key { key.remove(far_bit) }
      }

      _ = map.insert(key, [])
    }

    for number in reverse 0..8 { _ = map.remove(Id(number)) }
    expect start - memory_left() <= small_map_bytes
    expect map.rank() == 24
  })
}

// Returns a key that usually has no far bits, and the bytes that it takes. Far bits are drawn from
// a few, so that they often cancel, and a key may have lost one again.
fn mixed_key(edit rng: random.Rng) -> (Bits, Int) {
  var key = if rng.chance(0.5) { near_key(edit rng) } else { Bits.of([rng.below(64)]) }
  var highest = 63
  while rng.chance(0.1) {
    bit = (far_bit >> rng.below(4)) + rng.below(2)
    highest = max(highest, bit)
    key.add(bit)
    if rng.chance(0.3) { key.remove(bit) }
  }

  (key, highest / 8)
}

// An entry is stored once, and accounts for a row of up to twice its width. The rest of the limit
// is for room that a set has reserved to grow into.
test "the map's memory follows the keys that it has now, whatever it had before" (seed: Int) {
  tasks.isolated(limits: counted, () => {
    start = memory_left()
    var rng = random.new(seed), map = XorMap.new(0), key_bytes = List<Int>()
    usual_size = 4 + rng.below(60)
    for _ in 0..150 {
      if rng.below(2 * usual_size) < map.size() {
        _ = map.remove(rng.choice(map.ids()) else panic("the map has an entry"))
      } else {
        (key, bytes) = mixed_key(edit rng)
        _ = map.insert(key, [])
        key_bytes.push(bytes)
      }

      present_bytes = map.ids().sum(id => key_bytes[Int(id)])
      expect start - memory_left() <= small_map_bytes + 5 * present_bytes
    }
  })
}

// The first eight keys have both bit 64 and the far bit, so retiring either one cancels both.
test "a far bit costs nothing once it's retired, or has canceled out of the replacements" {
  retired = each(far_bit, 64)
  tasks.isolated(limits: counted, () => {
    start = memory_left()
    var rng = random.new(1), map = XorMap.new(0)
    for number in 0..32 {
      var key = near_key(edit rng)
      if number < 8 { key.add_all(Bits.of([64, far_bit])) }
      _ = map.insert(key, [])
    }

    expect map.retire(Bits.of([retired])).replacements.size == 7
    expect start - memory_left() <= small_map_bytes
    expect map.rank() == 31
  })
}

// The second call's replacements all have the far bit, and the first call's stay to the end.
test "a far bit costs nothing once the replacements that had it have left" {
  is_retired = each(true, false)
  tasks.isolated(limits: counted, () => {
    start = memory_left()
    var rng = random.new(1), map = XorMap.new(0)
    for number in 0..32 {
      var key = near_key(edit rng)
      key.add(if number < 8 { 65 } else { 64 })
      if number == 0 { key.add(far_bit) }
      _ = map.insert(key, [])
    }

    _ = map.retire(Bits.of([64]))
    far_ids = map.retire(Bits.of([65])).replacements.map(each => each.id)
    expect far_ids.size == 7
    if is_retired {
      _ = map.retire(Bits.of([far_bit]))
    } else {
      for id in far_ids { _ = map.remove(id) }
    }

    expect start - memory_left() <= small_map_bytes
    expect map.rank() == if is_retired { 29 } else { 23 }
  })
}
