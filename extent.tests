test "an extent covers a key's bits and those between them" {
  extent = Extent.of(BitSet.of([3, 70]))
  expect extent.covers(each(3, 4, 70)) and not extent.covers(each(0, 2, 71))
}

expect not Extent.of(BitSet.new()).covers(0)
