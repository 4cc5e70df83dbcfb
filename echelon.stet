// Gauss-Jordan elimination on bit vectors. It knows the map's independent entries only by their
// slot numbers, and never sees a value.
part proofs/rows, proofs/independence

import bitset { BitSet }
import ./floored_set { FlooredSet }
import ./proofs/lists { are_distinct }
import ./proofs/sums { Held, are_occupied, members, sum }
import ./xormap { Entry, Place, is_only }

// A bit vector, and the slots of the entries whose keys combine to it.
pub data Row { bits: FlooredSet, slots: FlooredSet }

pub fn Row.first_bit(self) -> Size? { @bits.first_from(0) }

// Whether the row has no bit but its pivot. A combination of several rows has several pivots, so
// this is the only way for a single bit to be known.
fn Row.is_solved(self, pivot: Size) -> Bool {
  claim result == is_only(@bits.set, pivot)

  @bits.first_from(pivot + 1) is none and @first_bit() == pivot
}

fn Row.xor(edit self, other: Row) {
  claim @is_xor_of(old self, other)

  @bits.toggle_all(other.bits)
  @slots.toggle_all(other.slots)
}

// Each row is stored under its pivot, which is a bit that it has and no other row does. `held`
// has the entry in each slot, so that claims can say what the rows stand for.
pub type Echelon { pub readonly rows: Map<Size, Row>, pub readonly held: ProofOnly<Held> }
  claim are_reduced(@rows)
  claim every _, row in @rows { row.is_sum(@held) }
  claim pivots_tell_apart(@rows, @held)
  // So a far bit can't spread to the rows of nearer ones, which would keep the room for it.
  claim every pivot, row in @rows { is_near_top(pivot, row.bits) }

pub fn Echelon.new() -> Echelon {
  claim result.rows.size == 0 and result.held.is_empty()

  Echelon { rows: Map(), held: proof_only(SpecMap<Int, Entry>()) }
}

// Cancels every pivot in a key, and returns the bits that are left and the slots that it took. No
// bits are left exactly when the key is a combination of the rows.
pub fn Echelon.reduce(self, key: BitSet) -> Row {
  claim result.is_rest_of(key, @held)
  claim every pivot, _ in @rows { not result.bits.has(pivot) }

  var rest = Row { bits: FlooredSet.new(key), slots: FlooredSet.new() }
  proof key_is_its_own_rest(rest, key, @held)

  // A row has no pivot but its own, so the key's own bits say which rows are needed.
  bits = key.list()
  prove every i in 0..bits.size {
    every j in 0..i { bits[j] < bits[i] }
  }

  for at, bit in bits {
    // What is left is always the key, with the entries that have been cited so far taken out.
    invariant rest.is_rest_of(key, @held)
    invariant every pivot, _ in @rows {
      rest.bits.has(pivot) == (key.has(pivot) and not bits[..at].has(pivot))
    }

    if @rows.get(bit) is some(row) {
      spec before = rest
      rest.xor(row)
      proof xor_keeps_rest(rest, before, row, key, @held)
    }
  }

  rest
}

// Returns the bits that are a combination of the rows by themselves, in no particular order.
pub fn Echelon.solved_bits(self) -> List<Size> {
  claim every bit: Size { result.has(bit) == solves(@rows, bit) }
  claim are_distinct(result)

  @rows.filter_map((pivot, row) => if row.is_solved(pivot) { pivot } else { none })
}

// Returns just those that are among these bits, without reading any other row.
pub fn Echelon.solved_bits_among(self, bits: BitSet) -> List<Size> {
  claim every bit: Size { result.has(bit) == (solves(@rows, bit) and bits.has(bit)) }
  claim are_distinct(result)

  @rows.filter_map((pivot, row) => {
    if bits.has(pivot) and row.is_solved(pivot) { pivot } else { none }
  })
}

// Returns just those whose combination has this slot's entry in it.
pub fn Echelon.solved_bits_citing(self, slot: Size) -> List<Size> {
  claim every bit: Size {
    result.has(bit) == (solves(@rows, bit) and @rows[bit].slots.has(slot))
  }

  claim are_distinct(result)

  @rows.filter_map((pivot, row) => {
    if row.slots.has(slot) and row.is_solved(pivot) { pivot } else { none }
  })
}

// Chooses a pivot from what `reduce` left of a key, or returns none if it left nothing. Any bit
// near the top would do, but `add` rewrites each row that has it, so this takes the highest or the
// lowest of those, whichever fewer rows have.
pub fn Echelon.choose_pivot(self, rest: Row) -> Size? {
  claim if result is some(pivot) { rest.bits.has(pivot) and is_near_top(pivot, rest.bits) }
  claim if result is none {
    every bit: Int { not rest.bits.has(bit) }
  }

  bits = rest.bits.list()
  highest = try bits.last()
  lowest = bits.first_where(bit => bit.bit_width() == highest.bit_width())
    else panic("the highest bit is near the top")
  if lowest != highest and @count_having(lowest) < @count_having(highest) {
    lowest
  } else {
    highest
  }
}

fn Echelon.count_having(self, bit: Size) -> Int { @rows.count((_, row) => row.bits.has(bit)) }

// Adds an entry in a vacant slot, given what `reduce` left of its key, and makes one of those bits
// a pivot. Returns the bits that this solves, in no particular order.
pub fn Echelon.add(
  edit self,
  slot: Size,
  take rest: Row,
  pivot: Size,
  entry: ProofOnly<Entry>,
) -> List<Size> {
  proved require slot < sums.slot_limit and not @held.has(slot)
  proved require rest.is_rest_of(entry.key, @held) and rest.bits.has(pivot)
  proved require every bit, _ in @rows { not rest.bits.has(bit) }
  proved require is_near_top(pivot, rest.bits)
  claim identical(@held, (old @held).with_entry(slot, entry))
  claim @rows.size == old @rows.size + 1
  claim every bit: Size {
    result.has(bit) == (solves(@rows, bit) and not solves(old @rows, bit))
  }

  claim are_distinct(result)

  // A set keeps the room for bits that it has lost, and passes it on, so the row gets a new one.
  var added = Row { bits: FlooredSet.new(BitSet.of(rest.bits.list())), slots: rest.slots }
  added.slots.add(slot)
  @held = proof_only(@held.with_entry(slot, entry))
  proof rest_becomes_sum(added, old rest, old @held, slot, entry)

  var solved = List<Size>()
  for bit, edit row in @rows {
    invariant every each, now in @rows {
      if not _rest.has(each) and (old @rows)[each].bits.has(pivot) {
        now.is_xor_of((old @rows)[each], added)
      } else {
        identical(now, (old @rows)[each])
      }
    }

    invariant every each: Size {
      solved.has(each)
        == (solves(@rows, each) and not _rest.has(each) and (old @rows)[each].bits.has(pivot))
    }

    if row.bits.has(pivot) {
      row.xor(added)
      if row.is_solved(bit) { solved.push(bit) }
    }
  }

  prove every bit, row in @rows { row.is_sum(@held) } by {
    before = (old @rows)[bit]
    other_slot_keeps_sum(before, old @held, @held, slot)
    if before.bits.has(pivot) { xor_keeps_sum(row, before, added, @held) }
  }

  if added.is_solved(pivot) { solved.push(pivot) }
  @rows[pivot] = added
  proof adding_tells_apart(old @rows, @rows, old @held, slot, entry, @rows[pivot], pivot)
  solved
}

// Puts another entry in a slot. It's the exclusive-or of the slot's old entry and those in the
// other slots given, so each row that cites the slot has those toggled.
pub fn Echelon.substitute(edit self, slot: Size, others: FlooredSet, entry: ProofOnly<Entry>) {
  proved require sums.can_replace(@held, slot, others, entry)
  claim identical(@held, (old @held).with_entry(slot, entry))
  claim @rows.size == old @rows.size

  @held = proof_only(@held.with_entry(slot, entry))
  for _, edit row in @rows { recite(edit row.slots, slot, others) }

  prove every bit, row in @rows { row.is_sum(@held) } by {
    sums.replacing_keeps_sum(old @held, slot, others, entry, (old @rows)[bit].slots, row.slots)
  }

  proof replacing_tells_apart(old @rows, @rows, old @held, slot, others, entry)
}

// Records that the entry in a slot, if one is given, has another value. This only matters to
// claims, and changes no row.
pub fn Echelon.revalue(edit self, slot: ProofOnly<Size?>, entry: ProofOnly<Entry>) {
  spec held = if slot is some(at) { (old @held).with_entry(at, entry) } else { old @held }

  proved require if slot is some(at) {
    at < sums.slot_limit and @held.has(at) and identical(@held[at].key, entry.key)
  }

  claim identical(@held, held) and identical(@rows, old @rows)

  @held = proof_only(held)
  proof if slot is some(at) {
    prove every _, row in @rows { row.is_sum(@held) } by {
      sums.sum_differs_at(old @held, members(row.slots), @held, members(row.slots), at)
    }

    same_key_tells_apart(@rows, old @held, at, entry)
  }
}

// Makes a set of slots combine to what it did before this slot's entry was substituted.
pub fn recite(edit slots: FlooredSet, slot: Size, others: FlooredSet) {
  claim sums.is_recited(slots, old slots, slot, others)

  if slots.has(slot) { slots.toggle_all(others) }
}

// Forgets whatever can't be made without this slot. One row that cites it is given up, and cancels
// it from the rest. That row's pivot becomes an ordinary bit, and the other pivots are untouched.
pub fn Echelon.drop_slot(edit self, slot: Size) {
  proved require slot < sums.slot_limit and @held.has(slot)
  claim identical(@held, (old @held).without(slot))
  claim @rows.size == old @rows.size - 1

  pivot = @pivot_to_drop(slot)
  dropped = @rows.swap_remove(pivot) else panic("a pivot has a row")
  @held = proof_only(@held.without(slot))
  for _, edit row in @rows {
    invariant every each, now in @rows {
      if not _rest.has(each) and (old @rows)[each].slots.has(slot) {
        now.is_xor_of((old @rows)[each], dropped)
      } else {
        identical(now, (old @rows)[each])
      }
    }

    if row.slots.has(slot) { row.xor(dropped) }
  }

  prove every bit, row in @rows { row.is_sum(@held) } by {
    before = (old @rows)[bit]
    if before.slots.has(slot) { xor_keeps_sum(row, before, dropped, old @held) }
    other_slot_keeps_sum(row, old @held, @held, slot)
  }

  proof dropping_tells_apart(old @rows, @rows, old @held, slot, pivot)
}

// Chooses among the narrowest rows that cite the slot, so that no far bit spreads. It takes the
// middle one, since with either end, removing a chain from that end would rewrite it all each time.
fn Echelon.pivot_to_drop(self, slot: Size) -> Size {
  proved require slot < sums.slot_limit and @held.has(slot)
  claim @rows.get(result) is some(row) and row.slots.has(slot)
  claim every pivot, row in @rows {
    if row.slots.has(slot) { result.bit_width() <= pivot.bit_width() }
  }

  proof some_row_cites(self, slot)
  citing = @rows.filter_map((pivot, row) => if row.slots.has(slot) { pivot } else { none })
  lowest = citing.min() else panic("some row cites each occupied slot")
  narrowest = citing.filter(pivot => pivot.bit_width() == lowest.bit_width())
  narrowest[narrowest.size / 2]
}

// Claims are written in terms of the definitions below, which are never compiled.

pub spec fn are_reduced(rows: Map<Size, Row>) -> Bool {
  every pivot, row in rows {
    every other, _ in rows { row.bits.has(other) == (other == pivot) }
  }
}

// No bit's position has more binary digits than this one's, so none is as much as twice as high.
pub spec fn is_near_top(pivot: Size, bits: FlooredSet) -> Bool {
  every bit: Size {
    if bits.has(bit) { bit.bit_width() <= pivot.bit_width() }
  }
}

spec fn Row.is_xor_of(self, a: Row, b: Row) -> Bool {
  (every bit: Int { @bits.has(bit) == (a.bits.has(bit) != b.bits.has(bit)) })
    and every slot: Int { @slots.has(slot) == (a.slots.has(slot) != b.slots.has(slot)) }
}

// The keys of the entries that the row cites combine to its bits.
pub spec fn Row.is_sum(self, held: Held) -> Bool {
  are_occupied(held, @slots)
    and every bit: Int { @bits.has(bit) == sum(held, members(@slots), :key_bit(bit)) }
}

// The keys of the entries that the row cites, and this key, combine to its bits.
pub spec fn Row.is_rest_of(self, key: BitSet, held: Held) -> Bool {
  are_occupied(held, @slots) and every bit: Int {
    @bits.has(bit) == (key.has(bit) != sum(held, members(@slots), :key_bit(bit)))
  }
}

// Every combination of one or more entries has a pivot. So the entries are independent, and two
// combinations that have the same pivots are the same combination.
pub spec fn pivots_tell_apart(rows: Map<Size, Row>, held: Held) -> Bool {
  opaque
  every picks: SpecSet<Int> {
    if has_no_pivot(rows, held, picks) { sums.picks_nothing(held, picks) }
  }
}

pub spec fn has_no_pivot(rows: Map<Size, Row>, held: Held, picks: SpecSet<Int>) -> Bool {
  every pivot, _ in rows { not sum(held, picks, :key_bit(pivot)) }
}

pub spec fn solves(rows: Map<Size, Row>, bit: Size) -> Bool {
  rows.get(bit) is some(row) and is_only(row.bits.set, bit)
}
