// Examples of correcting an entry's value.
import xormap { Bits, WrongValueSize, XorMap }
import ./helpers { cited, holds, known, map_of, put }

test "answers follow a correction, and the bits that it changes are listed" {
  var map = map_of([([0], 0x01), ([0, 1], 0x03), ([1, 2], 0x06)])
  expect map.correct(1, [0x0b]) == :corrected([0x03], [known(1, 0x0a), known(2, 0x0c)])
  expect holds(map, 1, [0, 1], 0x0b)
  expect map.get(Bits.of([2])) == cited(0x0c, [0, 1, 2])
  expect map.get(Bits.of([0])) == cited(0x01, [0])
  expect put(edit map, [1], 0x02) == :contradictory(cited(0x0a, [0, 1]))
}

test "bits that become known later have the corrected values, and no id was used" {
  var map = map_of([([0, 1], 0x03), ([1, 2], 0x06)])
  expect map.correct(0, [0x13]) == :corrected([0x03], [])
  expect map.get(Bits.of([0, 2])) == cited(0x15, [0, 1])
  expect put(edit map, [2], 0x04) == :new(2, [known(0, 0x11), known(1, 0x02), known(2, 0x04)])
}

test "a redundant entry that doesn't involve the corrected one can still stand in" {
  var map = map_of([([0], 0x01), ([0], 0x01), ([0, 1], 0x03)])
  expect map.correct(2, [0x07]) == :corrected([0x03], [known(1, 0x06)])
  expect map.size() == 3 and map.rank() == 2
  _ = map.remove(0)
  expect map.get(Bits.of([1])) == cited(0x06, [1, 2])
}

test "the same value succeeds, and a wrong size is reported before a missing id" {
  var map = map_of([([0], 0x01), ([1], 0x02)])
  _ = map.remove(1)
  expect map.correct(0, [0x01]) == :corrected([0x01], [])
  expect map.correct(1, [0x05]) == :missing and map.correct(9, [0x05]) == :missing
  expect map.correct(-1, [0x05]) == :missing
  expect map.correct(0, [0x05, 0x06]) fails WrongValueSize { expected: 1, actual: 2 }
  expect map.correct(9, [0x05, 0x06]) fails WrongValueSize { expected: 1, actual: 2 }
  expect map.correct(0, []) fails WrongValueSize { expected: 1, actual: 0 }
  expect map.get(Bits.of([0])) == cited(0x01, [0])
  expect put(edit map, [1], 0x07) == :new(2, [known(1, 0x07)])
}

test "a replacement can be corrected, and the entries that it was made from can't" {
  var map = map_of([([0], 0x01), ([0, 1], 0x03), ([1, 2], 0x06)])
  _ = map.retire(Bits.of([0]))
  expect holds(map, 3, [1], 0x02)
  expect map.correct(3, [0x12]) == :corrected([0x02], [known(1, 0x12), known(2, 0x14)])
  expect map.correct(0, [0x12]) == :missing
}

test "a correction is refused while other entries give the key, whichever of them is redundant" {
  var map = map_of([([0], 0x01), ([1], 0x02), ([0, 1], 0x03)])
  expect map.correct(0, [0x11]) == :contradictory(cited(0x01, [1, 2]))
  expect map.correct(2, [0x13]) == :contradictory(cited(0x03, [0, 1]))
  expect holds(map, 0, [0], 0x01) and holds(map, 2, [0, 1], 0x03)
  expect map.correct(0, [0x01]) == :corrected([0x01], [])
  expect map.correct(2, [0x03]) == :corrected([0x03], [])

  _ = map.remove(1)
  expect map.correct(2, [0x13]) == :corrected([0x03], [known(1, 0x12)])
}

test "a refusal names the entries that would be cited if the entry were removed" {
  var map = map_of([([0], 0x01), ([0], 0x01), ([0], 0x01), ([1], 0x02), ([1], 0x02)])
  expect map.correct(0, [0x11]) == :contradictory(cited(0x01, [2]))
  expect map.correct(1, [0x11]) == :contradictory(cited(0x01, [0]))
}

test "an entry whose key has no bits stays zero" {
  var map = map_of([([], 0x00)])
  expect map.correct(0, [0x01]) == :contradictory(cited(0x00, []))
  expect map.correct(0, [0x00]) == :corrected([0x00], [])
}

test "a corrected entry keeps its age, so it's still the canceller" {
  var map = map_of([([0, 1], 0x03), ([0, 2], 0x05), ([0, 3], 0x09)])
  _ = map.correct(0, [0x13])
  expect map.ids() == [0, 1, 2]
  expect map.retire(Bits.of([0])).replacements.map(each => each.sources) == [[0, 1], [0, 2]]
  expect holds(map, 3, [1, 2], 0x16) and holds(map, 4, [1, 3], 0x1a)
}

test "a copy of the map keeps the old value" {
  var map = map_of([([0], 0x01)])
  earlier = copy map
  _ = map.correct(0, [0x02])
  expect holds(earlier, 0, [0], 0x01) and holds(map, 0, [0], 0x02)
}

test "a value of no bytes is always the one that the entry has" {
  var map = XorMap.new(0)
  _ = map.insert(Bits.of([0]), [])
  expect map.correct(0, []) == :corrected([], [])
}
