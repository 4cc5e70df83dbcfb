// The tests that need the map's private fields. The others are in tests/, and see what a user does.
import sim
import tasks
import ./tests/helpers { put }

test "a steady turnover of entries needs no more slots" {
  var map = XorMap.new(1)
  for bit in 0..300 {
    expect put(edit map, [bit, bit + 1], 1) is :new(_, _)
    if bit >= 3 { _ = map.remove(Id(bit - 3)) }
  }

  expect map.basis.occupants.size == 4
}

test "the last id is given out, and then the map panics and doesn't reuse one" {
  var map = XorMap.new(1)
  map.stored_count = Size.largest() - 1
  expect put(edit map, [0], 1) is :new(id, _) and id == Id(Size.largest() - 1)

  // The first of these would be redundant, and the second new.
  key = Bits.of([each(0, 1)])
  sim.allow_panics(1)
  expect tasks.isolated(() => {
    var full = copy map
    full.insert(key, [1])
  }) fails tasks.StopReport { reason: :panic, .. }
}

test "retiring doesn't reuse an id either, once they have run out" {
  var map = XorMap.new(1)
  expect put(edit map, [0], 1) is :new(0, _)
  expect put(edit map, [0, 1], 3) is :new(1, _)
  map.stored_count = Size.largest()
  sim.allow_panics(1)
  expect tasks.isolated(() => {
    var full = copy map
    full.retire(Bits.of([0]))
  }) fails tasks.StopReport { reason: :panic, .. }

  // This makes no replacement, so it needs no id.
  expect map.retire(Bits.of([1])).removed == [1]
}
