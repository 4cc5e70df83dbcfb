// Helpers for tests on a map whose values are one byte each.
import xormap { Answer, Bits, Id, Insertion, KnownBit, XorMap }

pub fn map_of(entries: [(List<Size>, u8)]) -> XorMap {
  var map = XorMap.new(1)
  for (bits, value) in entries { expect put(edit map, bits, value) is not :contradictory(_) }
  map
}

pub fn put(edit map: XorMap, bits: [Size], value: u8) -> Insertion {
  map.insert(Bits.of(bits), [value])
}

pub fn holds(map: XorMap, id: Id, bits: [Size], value: u8) -> Bool {
  map.entry(id) is some(entry) and entry.key.list() == bits and entry.value == [value]
}

pub fn cited(value: u8, sources: [Id]) -> Answer { Answer { value: [value], sources } }

pub fn known(bit: Size, value: u8) -> KnownBit { KnownBit { bit, value: [value] } }
