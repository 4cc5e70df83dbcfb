// Examples of inserting entries and looking keys up.
import xormap { Answer, Bits, WrongValueSize, XorMap }
import ./helpers { cited, known, put }

test "two entries give the value of their exclusive-or, and of nothing else" {
  var map = XorMap.new(1)
  expect put(edit map, [0, 1], 0b0011) is :new(0, _)
  expect put(edit map, [1, 2], 0b0110) is :new(1, _)
  expect map.get(Bits.of([0, 1])) == cited(0b0011, [0])
  expect map.get(Bits.of([1, 2])) == cited(0b0110, [1])
  expect map.get(Bits.of([0, 2])) == cited(0b0101, [0, 1])
  expect map.get(Bits.of([0])) is none
    and map.get(Bits.of([0, 1, 2])) is none
    and map.get(Bits.of([0, 1, 900])) is none
}

test "a redundant entry is stored, and doesn't raise the rank" {
  var map = XorMap.new(1)
  expect put(edit map, [0, 1], 3) is :new(0, _)
  expect put(edit map, [1, 2], 6) is :new(1, _)
  expect put(edit map, [0, 2], 5) == :redundant(2)
  expect map.size() == 3 and map.rank() == 2
  expect map.entry(2) is some(entry) and entry.key.list() == [0, 2] and entry.value == [5]
}

test "a contradiction names its conflicts, and isn't stored" {
  var map = XorMap.new(1)
  expect put(edit map, [0, 1], 3) is :new(0, _)
  expect put(edit map, [7], 1) is :new(1, _)
  expect put(edit map, [1, 2], 6) is :new(2, _)
  expect put(edit map, [0, 2], 4) == :contradictory(cited(5, [0, 2]))
  expect map.size() == 3 and map.get(Bits.of([0, 2])) == cited(5, [0, 2])
  expect put(edit map, [8], 0) is :new(3, _)
}

test "one insertion can make a whole chain of bits known" {
  var map = XorMap.new(1)
  expect put(edit map, [64, 200], 0b110) == :new(0, [])
  expect put(edit map, [0, 64], 0b011) == :new(1, [])
  expect map.known_bits() == []

  all = [known(0, 0b001), known(64, 0b010), known(200, 0b100)]
  expect put(edit map, [200], 0b100) == :new(2, all)
  expect map.known_bits() == all
}

test "a bit is announced though no entry has it alone, and only once" {
  var map = XorMap.new(1)
  expect put(edit map, [0, 1, 2], 7) == :new(0, [])
  expect put(edit map, [0, 2], 5) == :new(1, [known(1, 2)])
  expect put(edit map, [1], 2) == :redundant(2)
  expect put(edit map, [1, 2], 6) == :new(3, [known(0, 1), known(2, 4)])
}

test "the key with no bits is always zero" {
  var map = XorMap.new(1)
  expect map.get(Bits.new()) == cited(0, [])
  expect put(edit map, [], 1) == :contradictory(cited(0, []))
  expect put(edit map, [], 0) == :redundant(0)
}

test "a key is the same whatever bits it once had" {
  var map = XorMap.new(1), key = Bits.of([3, 5000])
  expect put(edit map, [3], 9) is :new(0, _)
  key.remove(5000)
  expect map.get(key) == cited(9, [0])
}

test "every byte of a value is combined and compared" {
  size = each(1, 15, 32, 33, 100)
  var map = XorMap.new(size)
  _ = map.insert(Bits.of([63]), List.filled_by(size, at => u8(at)))
  _ = map.insert(Bits.of([64]), List.filled(size, u8(0xff)))
  var both = List.filled_by(size, at => u8(255 - at))
  expect map.get(Bits.of([63, 64]))?.value == both
  both[size - 1] ^= 0x80
  expect map.insert(Bits.of([63, 64]), both) is :contradictory(_)
}

test "values can be empty, for callers who only want the sources" {
  var map = XorMap.new(0)
  _ = map.insert(Bits.of([0, 1]), [])
  _ = map.insert(Bits.of([1]), [])
  expect map.get(Bits.of([0])) == Answer { value: [], sources: [0, 1] }
}

test "a value of the wrong size is refused" {
  var map = XorMap.new(2)
  expect map.insert(Bits.of([0]), "a") fails WrongValueSize { expected: 2, actual: 1 }
  expect map.insert(Bits.of([0]), "abc") fails WrongValueSize { expected: 2, actual: 3 }
  expect map.size() == 0 and map.get(Bits.of([0])) is none
}

expect "{WrongValueSize { expected: 2, actual: 1 }}"
  == "the value's size is 1, and the map's value size is 2"
