// Tests README.md's way to get memory back. test/readme.sh checks that rebuild.stet is the same
// program.
import xormap { Replacement, Retirement }
import ../tests/helpers { cited, holds, known, map_of }

test "a rebuilt replacement is an inserted entry, so it doesn't count toward dropping another" {
  var map = map_of([([0], 0x01), ([0, 2], 0x05), ([1], 0x02), ([1, 2], 0x06)])
  _ = map.retire(Bits.of([0]))
  (fresh, new_ids) = rebuilt(map)
  expect new_ids == Map.of_pairs([(Id(2), Id(0)), (Id(3), Id(1)), (Id(4), Id(2))])

  map = fresh
  expect map.retire(Bits.of([1])) == Retirement {
    known: [known(1, 0x02)],
    removed: [0, 1],
    replacements: [Replacement { id: 3, sources: [0, 1] }],
  }

  expect holds(map, 3, [2], 0x04)
  expect map.ids() == [2, 3] and map.rank() == 1 and map.get(Bits.of([2])) == cited(0x04, [2])
}
