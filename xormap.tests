import sim
import tasks

// Inserts an entry with a value of one byte, which has to be new.
fn XorMap.add(edit self, bits: [Size], value: u8) -> Id {
  :new(id, _) = @insert(Bits.of(bits), [value]) else panic("the entry isn't new")
  id
}

fn XorMap.at(self, bits: [Size]) -> Answer? { @get(Bits.of(bits)) }

fn cited(value: u8, sources: [Id]) -> Answer { Answer { value: [value], sources } }

fn known(bit: Size, value: u8) -> KnownBit { KnownBit { bit, value: [value] } }

test "two entries give the value of their exclusive-or, and of nothing else" {
  var map = XorMap.new(1)
  a = map.add([0, 1], 0b0011)
  b = map.add([1, 2], 0b0110)
  expect map.at([0, 1]) == cited(0b0011, [a])
  expect map.at([1, 2]) == cited(0b0110, [b])
  expect map.at([0, 2]) == cited(0b0101, [a, b])
  expect map.at([0]) is none and map.at([0, 1, 2]) is none and map.at([0, 1, 900]) is none
}

test "a redundant entry is stored, and doesn't raise the rank" {
  var map = XorMap.new(1)
  _ = map.add([0, 1], 3)
  _ = map.add([1, 2], 6)
  expect map.insert(Bits.of([0, 2]), [5]) == :redundant(2)
  expect map.size() == 3 and map.rank() == 2
  expect map.entry(2) is some(entry) and entry.key.list() == [0, 2] and entry.value == [5]
}

test "a contradiction names its conflicts, and isn't stored" {
  var map = XorMap.new(1)
  a = map.add([0, 1], 3)
  _ = map.add([7], 1)
  b = map.add([1, 2], 6)
  expect map.insert(Bits.of([0, 2]), [4]) == :contradictory(cited(5, [a, b]))
  expect map.size() == 3 and map.at([0, 2]) == cited(5, [a, b])
  expect map.add([8], 0) == 3
}

test "one insertion can make a whole chain of bits known" {
  var map = XorMap.new(1)
  expect map.insert(Bits.of([64, 200]), [0b110]) == :new(0, [])
  expect map.insert(Bits.of([0, 64]), [0b011]) == :new(1, [])
  expect map.known_bits() == []

  all = [known(0, 0b001), known(64, 0b010), known(200, 0b100)]
  expect map.insert(Bits.of([200]), [0b100]) == :new(2, all)
  expect map.known_bits() == all
}

test "a bit is announced though no entry has it alone, and only once" {
  var map = XorMap.new(1)
  expect map.insert(Bits.of([0, 1, 2]), [7]) == :new(0, [])
  expect map.insert(Bits.of([0, 2]), [5]) == :new(1, [known(1, 2)])
  expect map.insert(Bits.of([1]), [2]) == :redundant(2)
  expect map.insert(Bits.of([1, 2]), [6]) == :new(3, [known(0, 1), known(2, 4)])
}

test "the key with no bits is always zero" {
  var map = XorMap.new(1)
  expect map.at([]) == cited(0, [])
  expect map.insert(Bits.new(), [1]) == :contradictory(cited(0, []))
  expect map.insert(Bits.new(), [0]) == :redundant(0)
}

test "a key is the same whatever bits it once had" {
  var map = XorMap.new(1), key = Bits.of([3, 5000])
  id = map.add([3], 9)
  key.remove(5000)
  expect map.get(key) == cited(9, [id])
}

test "every byte of a value is combined and compared" {
  size = each(1, 15, 32, 33, 100)
  var map = XorMap.new(size)
  _ = map.insert(Bits.of([63]), List.filled_by(size, at => u8(at)))
  _ = map.insert(Bits.of([64]), List.filled(size, u8(0xff)))
  var both = List.filled_by(size, at => u8(255 - at))
  expect map.at([63, 64])?.value == both
  both[size - 1] ^= 0x80
  expect map.insert(Bits.of([63, 64]), both) is :contradictory(_)
}

test "values can be empty, for callers who only want the sources" {
  var map = XorMap.new(0)
  _ = map.insert(Bits.of([0, 1]), [])
  _ = map.insert(Bits.of([1]), [])
  expect map.at([0]) == Answer { value: [], sources: [0, 1] }
}

test "a value of the wrong size is refused" {
  var map = XorMap.new(2)
  expect map.insert(Bits.of([0]), "a") fails WrongValueSize { expected: 2, actual: 1 }
  expect map.insert(Bits.of([0]), "abc") fails WrongValueSize { expected: 2, actual: 3 }
  expect map.size() == 0 and map.at([0]) is none
}

expect "{WrongValueSize { expected: 2, actual: 1 }}"
  == "the value's size is 1, and the map's value size is 2"

test "a removal forgets what needed the entry, and keeps the rest" {
  var map = XorMap.new(1)
  a = map.add([0], 1)
  b = map.add([0, 1], 3)
  c = map.add([1, 2], 6)
  expect map.remove(a) is some(entry) and entry.key.list() == [0] and entry.value == [1]
  expect map.known_bits() == [] and map.ids() == [b, c] and map.rank() == 2
  expect map.at([0, 2]) == cited(5, [b, c])

  // The bits are announced again, and may have other values now.
  expect map.insert(Bits.of([2]), [0]) == :new(3, [known(0, 5), known(1, 6), known(2, 0)])
  expect map.at([0]) == cited(5, [b, c, 3])
}

test "a redundant entry stands in for one that's removed" {
  var map = XorMap.new(1)
  a = map.add([0], 1)
  b = map.add([1], 2)
  expect map.insert(Bits.of([0, 1]), [3]) == :redundant(2)
  expect map.insert(Bits.of([0]), [1]) == :redundant(3)
  _ = map.remove(a)
  _ = map.remove(b)
  expect map.at([1]) == cited(2, [2, 3])
  _ = map.remove(3)
  expect map.at([0]) is none and map.at([0, 1]) == cited(3, [2])
}

test "the newest redundant entry is the one that stands in" {
  var map = XorMap.new(1)
  for _ in 0..4 { _ = map.insert(Bits.of([0]), [1]) }
  expect map.at([0]) == cited(1, [0])
  for (removed, heir) in [(Id(0), Id(3)), (Id(3), Id(2))] {
    _ = map.remove(removed)
    expect map.at([0]) == cited(1, [heir])
  }
}

test "a newer redundant entry that couldn't stand in is passed over" {
  var map = XorMap.new(1)
  a = map.add([0], 1)
  b = map.add([1], 2)
  c = map.add([2], 4)
  expect map.insert(Bits.of([0, 1]), [3]) == :redundant(3)
  expect map.insert(Bits.of([0, 2]), [5]) == :redundant(4)
  expect map.insert(Bits.of([1, 2]), [6]) == :redundant(5)
  expect map.insert(Bits.new(), [0]) == :redundant(6)
  _ = map.remove(a)
  expect map.at([0]) == cited(1, [c, 4])

  // The others are still not cited, even for their own keys.
  expect map.at([0, 1]) == cited(3, [b, c, 4]) and map.at([1, 2]) == cited(6, [b, c])
}

test "a redundant entry that was removed doesn't stand in" {
  var map = XorMap.new(1)
  a = map.add([0], 1)
  expect map.insert(Bits.of([0]), [1]) == :redundant(1)
  _ = map.remove(1)
  _ = map.remove(a)
  expect map.at([0]) is none and map.size() == 0
}

test "an id finds nothing once its entry is removed" {
  var map = XorMap.new(1)
  a = map.add([0], 1)
  _ = map.remove(a)
  b = map.add([0], 2)
  expect map.entry(a) is none and map.remove(a) is none and map.remove(-1) is none
  expect map.at([0]) == cited(2, [b])
}

test "a contradiction isn't remembered" {
  var map = XorMap.new(1)
  a = map.add([0], 1)
  expect map.insert(Bits.of([0]), [2]) is :contradictory(_)
  _ = map.remove(a)
  expect map.at([0]) is none
}

test "a steady turnover of entries needs no more slots" {
  var map = XorMap.new(1)
  for bit in 0..300 {
    id = map.add([bit, bit + 1], 1)
    if id >= 3 { _ = map.remove(id - 3) }
  }

  expect map.basis.occupants.size == 4
}

test "the last id is given out, and then the map panics and doesn't reuse one" {
  var map = XorMap.new(1)
  map.stored_count = Size.largest() - 1
  expect map.add([0], 1) == Id(Size.largest() - 1)

  // The first of these would be redundant, and the second new.
  key = Bits.of([each(0, 1)])
  sim.allow_panics(1)
  expect tasks.isolated(() => {
    var full = copy map
    full.insert(key, [1])
  }) fails tasks.StopReport { reason: :panic, .. }
}

test "retiring doesn't reuse an id either, once they have run out" {
  var map = XorMap.new(1)
  _ = map.add([0], 1)
  _ = map.add([0, 1], 3)
  map.stored_count = Size.largest()
  sim.allow_panics(1)
  expect tasks.isolated(() => {
    var full = copy map
    full.retire(Bits.of([0]))
  }) fails tasks.StopReport { reason: :panic, .. }

  // This makes no replacement, so it needs no id.
  expect map.retire(Bits.of([1])).removed == [1]
}
