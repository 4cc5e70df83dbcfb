// A stream of one-byte packets, in which packet n has the position n % window. This isn't a .tests
// file, since test/scale.stet is a program, and uses it too.
import xormap { Bits, Insertion, KnownBit, Retirement, XorMap }

pub fn packet(n: Size) -> u8 { u8(n % 251) }

// What the map reports once packet n is known.
pub fn known_packet(window: Size, n: Size) -> KnownBit {
  KnownBit { bit: n % window, value: [packet(n)] }
}

// Inserts the exclusive-or of these packets, which has to agree with those that were sent before.
pub fn send(edit map: XorMap, window: Size, numbers: [Size]) -> ignorable Insertion {
  var value = u8(0)
  for n in numbers { value ^= packet(n) }
  insertion = map.insert(Bits.of(numbers.map(n => n % window)), [value])
  if insertion is :contradictory(_) { panic("expected that the packets agree") }
  insertion
}

// Frees the position of packet n, whose last packet has to be known.
pub fn make_room(edit map: XorMap, window: Size, n: Size) -> ignorable Retirement {
  retirement = map.retire(Bits.of([n % window]))
  if retirement.known != [known_packet(window, n - window)] {
    panic("expected that each packet is reported as it's retired")
  }

  retirement
}
