// Examples of removing entries.
import xormap { Bits, Id, XorMap }
import ./helpers { cited, known, put }

test "a removal forgets what needed the entry, and keeps the rest" {
  var map = XorMap.new(1)
  expect put(edit map, [0], 1) is :new(0, _)
  expect put(edit map, [0, 1], 3) is :new(1, _)
  expect put(edit map, [1, 2], 6) is :new(2, _)
  expect map.remove(0) is some(entry) and entry.key.list() == [0] and entry.value == [1]
  expect map.known_bits() == [] and map.ids() == [1, 2] and map.rank() == 2
  expect map.get(Bits.of([0, 2])) == cited(5, [1, 2])

  // The bits are announced again, and may have other values now.
  expect put(edit map, [2], 0) == :new(3, [known(0, 5), known(1, 6), known(2, 0)])
  expect map.get(Bits.of([0])) == cited(5, [1, 2, 3])
}

test "a redundant entry stands in for one that's removed" {
  var map = XorMap.new(1)
  expect put(edit map, [0], 1) is :new(0, _)
  expect put(edit map, [1], 2) is :new(1, _)
  expect put(edit map, [0, 1], 3) == :redundant(2)
  expect put(edit map, [0], 1) == :redundant(3)
  _ = map.remove(0)
  _ = map.remove(1)
  expect map.get(Bits.of([1])) == cited(2, [2, 3])
  _ = map.remove(3)
  expect map.get(Bits.of([0])) is none and map.get(Bits.of([0, 1])) == cited(3, [2])
}

test "the newest redundant entry is the one that stands in" {
  var map = XorMap.new(1)
  for _ in 0..4 { _ = put(edit map, [0], 1) }
  expect map.get(Bits.of([0])) == cited(1, [0])
  for (removed, heir) in [(Id(0), Id(3)), (Id(3), Id(2))] {
    _ = map.remove(removed)
    expect map.get(Bits.of([0])) == cited(1, [heir])
  }
}

test "a newer redundant entry that couldn't stand in is passed over" {
  var map = XorMap.new(1)
  expect put(edit map, [0], 1) is :new(0, _)
  expect put(edit map, [1], 2) is :new(1, _)
  expect put(edit map, [2], 4) is :new(2, _)
  expect put(edit map, [0, 1], 3) == :redundant(3)
  expect put(edit map, [0, 2], 5) == :redundant(4)
  expect put(edit map, [1, 2], 6) == :redundant(5)
  expect put(edit map, [], 0) == :redundant(6)
  _ = map.remove(0)
  expect map.get(Bits.of([0])) == cited(1, [2, 4])

  // The others are still not cited, even for their own keys.
  expect map.get(Bits.of([0, 1])) == cited(3, [1, 2, 4])
    and map.get(Bits.of([1, 2])) == cited(6, [1, 2])
}

test "a redundant entry that was removed doesn't stand in" {
  var map = XorMap.new(1)
  expect put(edit map, [0], 1) is :new(0, _)
  expect put(edit map, [0], 1) == :redundant(1)
  _ = map.remove(1)
  _ = map.remove(0)
  expect map.get(Bits.of([0])) is none and map.size() == 0
}

test "an id finds nothing once its entry is removed" {
  var map = XorMap.new(1)
  expect put(edit map, [0], 1) is :new(0, _)
  _ = map.remove(0)
  expect put(edit map, [0], 2) is :new(1, _)
  expect map.entry(0) is none and map.remove(0) is none and map.remove(-1) is none
  expect map.get(Bits.of([0])) == cited(2, [1])
}

test "a contradiction isn't remembered" {
  var map = XorMap.new(1)
  expect put(edit map, [0], 1) is :new(0, _)
  expect put(edit map, [0], 2) is :contradictory(_)
  _ = map.remove(0)
  expect map.get(Bits.of([0])) is none
}
