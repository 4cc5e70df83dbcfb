// Defines the exclusive-or of the entries in a set of slots, one bit at a time, and proves how it
// changes with the slots and the entries. None of this is compiled.
import ../floored_set { FlooredSet }
import ../xormap { Entry, Place, has_bit }

// The entry in each occupied slot.
pub type Held = SpecMap<Int, Entry>

// No slot is this large, since a slot is a position in a list.
pub const slot_limit = 1 << 56

// Whether the slot is picked, and holds an entry that has this bit.
pub spec fn adds_bit(held: Held, picks: SpecSet<Int>, slot: Size, place: Place) -> Bool {
  picks.has(slot) and held.get(slot) is some(entry) and has_bit(entry.key, entry.value, place)
}

spec fn sum_below(held: Held, picks: SpecSet<Int>, end: Size, place: Place) -> Bool {
  end > 0 and sum_below(held, picks, end - 1, place) != adds_bit(held, picks, end - 1, place)
}

// One bit of the exclusive-or of the picked entries.
pub spec fn sum(held: Held, picks: SpecSet<Int>, place: Place) -> Bool {
  opaque
  sum_below(held, picks, slot_limit, place)
}

pub spec fn members(slots: FlooredSet) -> SpecSet<Int> {
  opaque

  claim every slot: Int { result.has(slot) == slots.has(slot) }

  SpecSet.of(range_list(0, slot_limit)).filter(slot => slots.has(slot))
}

pub spec fn toggled(a: SpecSet<Int>, b: SpecSet<Int>) -> SpecSet<Int> {
  opaque

  claim every slot: Int { result.has(slot) == (a.has(slot) != b.has(slot)) }

  a.difference(b).union(b.difference(a))
}

pub spec fn are_occupied(held: Held, slots: FlooredSet) -> Bool {
  every slot: Int {
    if slots.has(slot) { held.has(slot) }
  }
}

pub spec fn picks_nothing(held: Held, picks: SpecSet<Int>) -> Bool {
  every slot: Int { not (picks.has(slot) and held.has(slot)) }
}

// The sum of no entries is zero.
pub proof fn sum_of_nothing(held: Held, picks: SpecSet<Int>) {
  require picks_nothing(held, picks)
  claim every place: Place { not sum(held, picks, place) }
}

// Entries that are in both of two sets cancel.
pub proof fn sum_of_toggled(held: Held, a: SpecSet<Int>, b: SpecSet<Int>, both: SpecSet<Int>) {
  require every slot: Int { both.has(slot) == (a.has(slot) != b.has(slot)) }
  claim every place: Place {
    sum(held, both, place) == (sum(held, a, place) != sum(held, b, place))
  } by {
    toggled_below(held, a, b, both, slot_limit, place)
  }
}

proof fn toggled_below(
  held: Held,
  a: SpecSet<Int>,
  b: SpecSet<Int>,
  both: SpecSet<Int>,
  end: Size,
  place: Place,
) {
  require every slot: Int { both.has(slot) == (a.has(slot) != b.has(slot)) }
  claim sum_below(held, both, end, place)
    == (sum_below(held, a, end, place) != sum_below(held, b, end, place))

  if end > 0 { toggled_below(held, a, b, both, end - 1, place) }
}

// If only one slot's entry or pick changes, the sum changes by what that slot adds.
pub proof fn sum_differs_at(
  held: Held,
  picks: SpecSet<Int>,
  new_held: Held,
  new_picks: SpecSet<Int>,
  slot: Size,
) {
  require slot < slot_limit
  require differ_only_at(held, picks, new_held, new_picks, slot)
  claim every place: Place {
    (sum(held, picks, place) != sum(new_held, new_picks, place))
      == (adds_bit(held, picks, slot, place) != adds_bit(new_held, new_picks, slot, place))
  } by {
    differs_below(held, picks, new_held, new_picks, slot, slot_limit, place)
  }
}

pub spec fn differ_only_at(
  held: Held,
  picks: SpecSet<Int>,
  new_held: Held,
  new_picks: SpecSet<Int>,
  slot: Int,
) -> Bool {
  every other: Int {
    other == slot
      or (picks.has(other) == new_picks.has(other)
        and identical(held.get(other), new_held.get(other)))
  }
}

proof fn differs_below(
  held: Held,
  picks: SpecSet<Int>,
  new_held: Held,
  new_picks: SpecSet<Int>,
  slot: Size,
  end: Size,
  place: Place,
) {
  require differ_only_at(held, picks, new_held, new_picks, slot)
  claim (sum_below(held, picks, end, place) != sum_below(new_held, new_picks, end, place))
    == (slot < end
      and adds_bit(held, picks, slot, place) != adds_bit(new_held, new_picks, slot, place))

  if end > 0 {
    differs_below(held, picks, new_held, new_picks, slot, end - 1, place)
  }
}

// The entry is the exclusive-or of those in this slot and the others, so it can take the slot.
pub spec fn can_replace(held: Held, slot: Size, others: FlooredSet, entry: Entry) -> Bool {
  slot < slot_limit
    and held.has(slot)
    and not others.has(slot)
    and are_occupied(held, others)
    and every place: Place {
      has_bit(entry.key, entry.value, place)
        == (has_bit(held[slot].key, held[slot].value, place) != sum(held, members(others), place))
    }
}

pub spec fn is_recited(
  after: FlooredSet,
  before: FlooredSet,
  slot: Size,
  others: FlooredSet,
) -> Bool {
  every each: Int {
    after.has(each) == (before.has(each) != (before.has(slot) and others.has(each)))
  }
}

pub proof fn replacing_keeps_sum(
  held: Held,
  slot: Size,
  others: FlooredSet,
  entry: Entry,
  before: FlooredSet,
  after: FlooredSet,
) {
  require can_replace(held, slot, others, entry), is_recited(after, before, slot, others)
  claim every place: Place {
    sum(held.with_entry(slot, entry), members(after), place) == sum(held, members(before), place)
  }

  sum_differs_at(held, members(after), held.with_entry(slot, entry), members(after), slot)
  if before.has(slot) {
    sum_of_toggled(held, members(before), members(others), members(after))
  }
}
