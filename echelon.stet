// Gauss-Jordan elimination on bit vectors. It knows the map's independent entries only by their
// slot numbers, and never sees a value.
import bitset { BitSet }

// A bit vector, and the slots of the entries whose keys combine to it.
pub data Row { bits: BitSet, slots: BitSet }

pub fn Row.first_bit(self) -> Size? { @bits.first_from(0) }

// Whether the row has no bit but its pivot. A combination of several rows has several pivots, so
// this is the only way for a single bit to be known.
fn Row.is_solved(self, pivot: Size) -> Bool {
  @bits.first_from(pivot + 1) is none and @first_bit() == pivot
}

fn Row.xor(edit self, other: Row) {
  @bits.toggle_all(other.bits)
  @slots.toggle_all(other.slots)
}

// Each row is stored under its pivot, which is a bit that it has and no other row does.
pub type Echelon { pub readonly rows: Map<Size, Row> }

pub fn Echelon.new() -> Echelon { Echelon { rows: Map() } }

// Cancels every pivot in a key, and returns the bits that are left and the slots that it took. No
// bits are left exactly when the key is a combination of the rows.
pub fn Echelon.reduce(self, key: BitSet) -> Row {
  var rest = Row { bits: key, slots: BitSet.new() }

  // A row has no pivot but its own, so the key's own bits say which rows are needed.
  for bit in key.list() {
    if @rows.get(bit) is some(row) { rest.xor(row) }
  }

  rest
}

// Returns the bits that are a combination of the rows by themselves, in no particular order.
pub fn Echelon.solved_bits(self) -> List<Size> {
  @rows.filter_map((pivot, row) => if row.is_solved(pivot) { pivot } else { none })
}

// Adds a row that has none of the present pivots, and makes one of its bits a pivot. Returns the
// bits that this solves, in no particular order.
pub fn Echelon.add(edit self, pivot: Size, take added: Row) -> List<Size> {
  var solved = List<Size>()
  for bit, edit row in @rows {
    if row.bits.has(pivot) {
      row.xor(added)
      if row.is_solved(bit) { solved.push(bit) }
    }
  }

  if added.is_solved(pivot) { solved.push(pivot) }
  @rows[pivot] = added
  solved
}

// Toggles the other slots in each row that cites this one.
pub fn Echelon.substitute(edit self, slot: Size, others: BitSet) {
  for _, edit row in @rows {
    if row.slots.has(slot) { row.slots.toggle_all(others) }
  }
}

// Forgets whatever can't be made without this slot. One row that cites it is given up, and cancels
// it from the rest. That row's pivot becomes an ordinary bit, and the other pivots are untouched.
pub fn Echelon.drop_slot(edit self, slot: Size) {
  dropped = @rows.swap_remove(@pivot_citing(slot)) else panic("a pivot has a row")
  for _, edit row in @rows {
    if row.slots.has(slot) { row.xor(dropped) }
  }
}

fn Echelon.pivot_citing(self, slot: Size) -> Size {
  for pivot, row in @rows {
    if row.slots.has(slot) { return pivot }
  }

  panic("some row cites each occupied slot")
}
