// Bounds on an entry's key, so that a search for a bit can pass over most keys unread.
//
// A FlooredSet does that job for elimination, but it wraps its set. An entry's key has to stay a
// plain `Bits`, since `XorMap.entry` lends it to callers, so its bounds are kept apart from it. The
// key never changes, so both bounds are worked out once, and are exact.
import bitset { BitSet }

// The positions from a key's lowest bit up to its highest. A key with no bits has none.
pub type Extent { lowest: Size, highest: Size }

pub fn Extent.of(key: BitSet) -> Extent {
  claim result.covers_all(key)

  bits = key.list()
  Extent { lowest: bits.first() else Size.largest(), highest: bits.last() else 0 }
}

pub fn Extent.covers(self, bit: Int) -> Bool { @lowest <= bit <= @highest }

pub spec fn Extent.covers_all(self, key: BitSet) -> Bool {
  opaque
  every bit: Int {
    if key.has(bit) { @covers(bit) }
  }
}
