// Finds how to cancel the retired bits of the entries that are leaving a map, by elimination on
// just those bits.
import ./echelon { Echelon }
import ./xormap { Bits, Entry, Id }

// The leaving entries whose retired bits no older ones combine to. An id's position is its slot.
pub type Cancellers { ids: List<Id>, echelon: Echelon }

pub fn Cancellers.new() -> Cancellers { Cancellers { ids: [], echelon: Echelon.new() } }

// Takes the next oldest leaving entry, and returns the cancellers that combine to its retired bits,
// oldest first. If none do, it becomes a canceller itself.
pub fn Cancellers.find_or_add(edit self, id: Id, key: Bits, retired: Bits) -> List<Id>? {
  var part = copy key
  part.retain_all(retired)
  rest = @echelon.reduce(part)
  pivot = @echelon.choose_pivot(rest) else return rest.slots.list().map(slot => @ids[slot])
  _ = @echelon.add(@ids.size, rest, pivot, proof_only(Entry { key: part, value: [] }))
  @ids.push(id)
  none
}
