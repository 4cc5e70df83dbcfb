// Gauss-Jordan elimination on bit vectors. It knows the map's independent entries only by their
// slot numbers, and never sees a value.
import bitset { BitSet }

// A bit vector, and the slots of the entries whose keys combine to it.
pub data Row { bits: BitSet, slots: BitSet }

pub fn Row.first_bit(self) -> Size? { @bits.first_from(0) }

fn Row.xor(edit self, other: Row) {
  @bits.toggle_all(other.bits)
  @slots.toggle_all(other.slots)
}

// Each row is stored under its pivot, which is a bit that it has and no other row does.
pub type Echelon { pub readonly rows: Map<Size, Row> }

pub fn Echelon.new() -> Echelon { Echelon { rows: Map() } }

// Cancels every pivot in a key, and returns the bits that are left and the slots that it took. No
// bits are left exactly when the key is a combination of the rows.
pub fn Echelon.reduce(self, key: BitSet) -> Row {
  var rest = Row { bits: key, slots: BitSet.new() }

  // A row has no pivot but its own, so the key's own bits say which rows are needed.
  for bit in key.list() {
    if @rows.get(bit) is some(row) { rest.xor(row) }
  }

  rest
}

// Adds a row that has none of the present pivots, and makes one of its bits a pivot.
pub fn Echelon.add(edit self, pivot: Size, take added: Row) {
  for _, edit row in @rows {
    if row.bits.has(pivot) { row.xor(added) }
  }

  @rows[pivot] = added
}
