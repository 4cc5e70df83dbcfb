// A bit set that knows a floor below which it has no members.
//
// Elimination often asks thousands of sets for one bit. Each set's words are elsewhere in memory,
// so in a large map that's a cache miss apiece. Most sets can say no from their floor or their
// length, without reading a word.
//
// These sets change with every exclusive-or, and finding the new lowest member would take a search,
// so the floor only ever falls. The entries' own keys never change, and have an Extent instead.
import bitset { BitSet }

pub type FlooredSet { pub readonly set: BitSet, floor: Size }
  claim every number: Int {
    if @set.has(number) { number >= @floor }
  }

pub fn FlooredSet.new(take set: BitSet = BitSet.new()) -> FlooredSet {
  claim identical(result.set, old set)

  floor = set.first_from(0) else Size.largest()
  FlooredSet { set, floor }
}

pub fn FlooredSet.has(self, number: Int) -> Bool {
  claim result == @set.has(number)

  number >= @floor and @set.has(number)
}

pub fn FlooredSet.list(self) -> List<Size> { @set.list() }

pub fn FlooredSet.first_from(self, number: Int) -> Size? { @set.first_from(number) }

pub fn FlooredSet.add(edit self, number: Size) {
  @floor = min(@floor, number)
  @set.add(number)
}

pub fn FlooredSet.remove(edit self, number: Size) { @set.remove(number) }

pub fn FlooredSet.toggle_all(edit self, other: FlooredSet) {
  @floor = min(@floor, other.floor)
  @set.toggle_all(other.set)
}
