// Examples of retiring bits. Every value is one byte.
import xormap { Bits, Id, Replacement, Retirement }
import ./helpers { cited, holds, known, map_of, put }

fn made(id: Id, sources: [Id]) -> Replacement { Replacement { id, sources } }

test "retiring a bit keeps what its entries said about the others, and frees its position" {
  var map = map_of([([0], 0x01), ([0, 1], 0x03), ([1, 2], 0x06)])
  expect map.retire(Bits.of([0]))
    == Retirement { known: [known(0, 0x01)], removed: [0, 1], replacements: [made(3, [0, 1])] }
  expect holds(map, 3, [1], 0x02)
  expect map.get(Bits.of([0])) is none and map.get(Bits.of([2])) == cited(0x04, [2, 3])
  expect map.remove(0) is none
  expect put(edit map, [0, 2], 0x0d) == :new(4, [known(0, 0x09)])
}

test "a bit that was never known can be retired, and its replacement named in a conflict" {
  var map = map_of([([0, 1], 0x03), ([0, 2], 0x05)])
  expect map.retire(Bits.of([0]))
    == Retirement { known: [], removed: [0, 1], replacements: [made(2, [0, 1])] }
  expect holds(map, 2, [1, 2], 0x06)
  expect put(edit map, [1, 2], 0x07) == :contradictory(cited(0x06, [2]))
  expect put(edit map, [2], 0x04) == :new(3, [known(1, 0x02), known(2, 0x04)])
}

test "a redundant replacement is stored, and can stand in" {
  var map = map_of([([1, 2], 0x06), ([0, 1], 0x03), ([0, 2], 0x05)])
  expect map.retire(Bits.of([0]))
    == Retirement { known: [], removed: [1, 2], replacements: [made(3, [1, 2])] }
  expect holds(map, 3, [1, 2], 0x06)
  expect map.size() == 2 and map.rank() == 1 and map.get(Bits.of([1, 2])) == cited(0x06, [0])
  _ = map.remove(0)
  expect map.get(Bits.of([1, 2])) == cited(0x06, [3])
}

test "several bits are retired at once, and a replacement with no bits uses no id" {
  var map =
    map_of([([0, 1, 2], 0x07), ([0, 3], 0x09), ([0, 3], 0x09), ([1, 4], 0x12), ([0, 1], 0x03)])
  expect map.retire(Bits.of([0, 1])) == Retirement {
    known: [],
    removed: [0, 1, 2, 3, 4],
    replacements: [made(5, [0, 1, 3]), made(6, [0, 4])],
  }

  expect holds(map, 5, [2, 3, 4], 0x1c) and holds(map, 6, [2], 0x04)
  expect map.ids() == [5, 6] and map.get(Bits.of([3, 4])) == cited(0x18, [5, 6])
}

test "a replacement is dropped, and uses no id, if other replacements combine to its key" {
  var map = map_of([
    ([0, 1], 0x03),
    ([0, 2], 0x05),
    ([0, 3], 0x09),
    ([0, 1, 2, 3], 0x0f),
    ([0, 2], 0x05),
    ([0, 4], 0x11),
  ])

  expect map.retire(Bits.of([0])) == Retirement {
    known: [],
    removed: [0, 1, 2, 3, 4, 5],
    replacements: [made(6, [0, 1]), made(7, [0, 2]), made(8, [0, 5])],
  }

  expect holds(map, 6, [1, 2], 0x06) and holds(map, 7, [1, 3], 0x0a) and holds(map, 8, [1, 4], 0x12)
  expect map.ids() == [6, 7, 8]
}

test "another call's replacement counts toward dropping one" {
  var map = map_of([([5, 1], 0x22), ([5, 2], 0x24), ([0], 0x01), ([0, 1], 0x03), ([0, 2], 0x05)])
  expect map.retire(Bits.of([5])).replacements == [made(5, [0, 1])]
  expect map.retire(Bits.of([0])).replacements == [made(6, [2, 3])]
  expect map.size() == 2 and map.rank() == 2
}

test "a replacement is stored if combining to its key also takes an inserted entry" {
  var map = map_of([([1, 2], 0x06), ([0], 0x01), ([0, 1], 0x03), ([0, 2], 0x05)])
  expect map.retire(Bits.of([0])).replacements == [made(4, [1, 2]), made(5, [1, 3])]
  expect map.size() == 3 and map.rank() == 2
}

test "replacements of two calls combine to drop one, and still give its value" {
  var map = map_of([
    ([0], 0x01),
    ([0, 2], 0x05),
    ([1], 0x02),
    ([1, 3], 0x0a),
    ([1, 2, 3], 0x0e),
    ([2], 0x04),
  ])

  expect map.retire(Bits.of([0]))
    == Retirement { known: [known(0, 0x01)], removed: [0, 1], replacements: [made(6, [0, 1])] }
  expect holds(map, 6, [2], 0x04)
  expect map.retire(Bits.of([1]))
    == Retirement { known: [known(1, 0x02)], removed: [2, 3, 4], replacements: [made(7, [2, 3])] }
  expect holds(map, 7, [3], 0x08) and map.ids() == [5, 6, 7]
  _ = map.remove(5)
  expect map.get(Bits.of([2, 3])) == cited(0x0c, [6, 7])
  expect put(edit map, [0], 0x09) is :new(8, _)
}

test "a replacement that was removed no longer counts, and nor does an inserted copy of it" {
  var map =
    map_of([([0], 0x01), ([0, 2], 0x05), ([1], 0x02), ([1, 2], 0x06), ([3], 0x08), ([2, 3], 0x0c)])

  expect map.retire(Bits.of([0])).replacements == [made(6, [0, 1])] and holds(map, 6, [2], 0x04)
  _ = map.remove(6)
  expect put(edit map, [2], 0x04) == :redundant(7)
  expect map.retire(Bits.of([1]))
    == Retirement { known: [known(1, 0x02)], removed: [2, 3], replacements: [made(8, [2, 3])] }
  expect holds(map, 8, [2], 0x04)
  expect map.correct(8, [0x04]) == :corrected([0x04], [])
  expect map.retire(Bits.of([3]))
    == Retirement { known: [known(3, 0x08)], removed: [4, 5], replacements: [] }
  expect map.ids() == [7, 8]
}

test "a replacement still counts once it has been given another value" {
  var map = map_of([([0], 0x01), ([0, 2], 0x05)])
  expect map.retire(Bits.of([0])).replacements == [made(2, [0, 1])]
  expect map.correct(2, [0x14]) == :corrected([0x04], [known(2, 0x14)])
  _ = put(edit map, [1], 0x02)
  _ = put(edit map, [1, 2], 0x16)
  expect map.retire(Bits.of([1])).replacements == [] and map.ids() == [2]
}

test "replacements that leave in the same call don't count" {
  var map = map_of([([0], 0x01), ([0, 1], 0x03), ([0, 1, 2], 0x07)])
  expect map.retire(Bits.of([0])).replacements == [made(3, [0, 1]), made(4, [0, 2])]
  expect map.retire(Bits.of([1])).replacements == [made(5, [3, 4])] and holds(map, 5, [2], 0x04)
}

test "a redundant replacement counts toward dropping another" {
  var map = map_of([([1], 0x02), ([0], 0x01), ([0, 1], 0x03), ([0, 1], 0x03)])
  expect map.retire(Bits.of([0])).replacements == [made(4, [1, 2])]
  expect map.ids() == [0, 4]
}

test "an entry that stayed stands in before any replacement is stored" {
  var map = map_of([([0], 0x01), ([0, 1], 0x03), ([1], 0x02), ([1], 0x02)])
  expect map.retire(Bits.of([0]))
    == Retirement { known: [known(0, 0x01)], removed: [0, 1], replacements: [made(4, [0, 1])] }
  expect holds(map, 4, [1], 0x02)
  expect map.size() == 3 and map.rank() == 1 and map.get(Bits.of([1])) == cited(0x02, [3])
}

test "retiring bits that no entry has does nothing, and a lone entry isn't replaced" {
  var map = map_of([([], 0x00), ([0, 1], 0x03)])
  nothing = Retirement { known: [], removed: [], replacements: [] }
  expect map.retire(Bits.new()) == nothing
  expect map.retire(Bits.of([5])) == nothing
  expect map.retire(Bits.of([0, 5])) == Retirement { known: [], removed: [1], replacements: [] }
  expect map.ids() == [0] and map.rank() == 0
  expect put(edit map, [1], 0x07) == :new(2, [known(1, 0x07)])
}

test "few bits or many are retired alike, at a key's ends or between them" {
  var map = map_of([([3, 70, 200], 0x01), ([4, 199], 0x02), ([], 0x00)])
  var bits = Bits.of([0, each(3, 70, 200)])
  _ = bits.add_range(1000, 1000 + each(0, 62, 63, 5000))
  expect map.retire(bits).removed == [0]
}

test "a bit that a key or the retired set only used to have doesn't count" {
  var map = map_of([([5000], 0x01)]), bits = Bits.of([3, 5000])
  bits.remove(5000)
  expect map.retire(bits).removed == []
  _ = map.insert(bits, [0x02])
  expect map.retire(Bits.of([5000])).removed == [0]
}

test "retiring 64 bits and retiring 65 give the same, though they're searched for differently" {
  var map = map_of([([0, 100], 0x05), ([0, 101], 0x06), ([63], 0x07), ([102], 0x08)])
  expect map.retire(Bits.new().complement(each(64, 65)))
    == Retirement { known: [known(63, 0x07)], removed: [0, 1, 2], replacements: [made(4, [0, 1])] }
  expect holds(map, 4, [100, 101], 0x03) and map.ids() == [3, 4]
}

test "a copy of the map has replacements of its own" {
  var map = map_of([([0], 0x01), ([0, 2], 0x05), ([1], 0x02), ([1, 2], 0x06)])
  expect map.retire(Bits.of([0])).replacements == [made(4, [0, 1])] and holds(map, 4, [2], 0x04)
  var other = copy map
  _ = other.remove(4)

  expect map.retire(Bits.of([1]))
    == Retirement { known: [known(1, 0x02)], removed: [2, 3], replacements: [] }
  expect map.ids() == [4]
  expect other.retire(Bits.of([1]))
    == Retirement { known: [known(1, 0x02)], removed: [2, 3], replacements: [made(5, [2, 3])] }
  expect holds(other, 5, [2], 0x04) and other.ids() == [5]
}

test "a replacement still counts once it has stood in for an inserted entry" {
  var map = map_of([([2], 0x04), ([0], 0x01), ([0, 2], 0x05)])
  expect map.retire(Bits.of([0])).replacements == [made(3, [1, 2])] and holds(map, 3, [2], 0x04)
  expect map.correct(3, [0x14]) == :contradictory(cited(0x04, [0]))
  _ = map.remove(0)
  expect map.correct(3, [0x14]) == :corrected([0x04], [known(2, 0x14)])

  _ = put(edit map, [1], 0x02)
  _ = put(edit map, [1, 2], 0x16)
  expect map.retire(Bits.of([1]))
    == Retirement { known: [known(1, 0x02)], removed: [4, 5], replacements: [] }
  expect map.ids() == [3]
}

test "a canceller's far bit goes into each replacement, and can be retired from them" {
  var map = map_of([([0, 5000], 0x01), ([0, 1], 0x02), ([0, 2], 0x04)])
  expect map.retire(Bits.of([0])) == Retirement {
    known: [],
    removed: [0, 1, 2],
    replacements: [made(3, [0, 1]), made(4, [0, 2])],
  }

  expect holds(map, 3, [1, 5000], 0x03) and holds(map, 4, [2, 5000], 0x05)
  expect map.retire(Bits.of([5000]))
    == Retirement { known: [], removed: [3, 4], replacements: [made(5, [3, 4])] }
  expect holds(map, 5, [1, 2], 0x06)
}
