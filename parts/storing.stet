// Stores an entry under the next id, as an independent one or as a spare.
part of xormap

// Every entry is stored here. Returns its id, and the bits that it solves.
inline fn XorMap.store(
  edit self,
  take entry: Entry,
  take placement: Placement,
) -> (Id, List<Size>) {
  proved require entry.value.size == @value_size and placement.is_for(entry.key, @basis.echelon)
  proved require if placement.pivot is none {
    is_sum_of(entry, placement.rest.slots, @basis.echelon.held)
  }

  claim @has_gained(old self, result.0, old entry.key, old entry.value)
  claim @entries.size == old @entries.size + 1
  claim identical(@replacement_keys, old @replacement_keys)
  claim every bit: Size {
    result.1.has(bit) == (@knows_bit(bit) and not (old self).knows_bit(bit))
  }

  claim are_distinct(result.1)
  claim every id: Id {
    @is_independent(id)
      == ((old self).is_independent(id) or (id == result.0 and old placement.pivot is not none))
  }

  id = next_id(edit @stored_count)
  var solved = List<Size>()
  if placement.pivot is none {
    @spares[id] = take placement.rest.slots
  } else {
    spec held = @basis.echelon.held
    solved = @basis.add(id, placement, proof_only(entry))
    proof if @basis.slot_of(id) is some(slot) {
      basis.other_slot_keeps_spares(@entries, @spares, held, @basis.echelon.held, slot)
    }
  }

  @extents[id] = Extent.of(entry.key)
  @entries[id] = entry
  (id, solved)
}

// Stores an entry that can't be contradictory. `insert` would also look up each bit that this makes
// known again, which in a stream can be the whole window for every packet.
fn XorMap.add_quietly(edit self, take entry: Entry) -> Id {
  proved require @agrees_with(entry)
  claim @has_gained(old self, result, old entry.key, old entry.value)
  claim @entries.size == old @entries.size + 1
  claim identical(@replacement_keys, old @replacement_keys)
  claim every id: Id {
    @is_independent(id)
      == ((old self).is_independent(id) or (id == result and (old self).get(old entry.key) is none))
  }

  placement = @basis.place(entry.key)
  proof agreeing_entry_is_sum(self, entry, placement.rest)
  @store(entry, placement).0
}

fn next_id(edit stored_count: Size) -> Id {
  id = Id(stored_count)
  stored_count = Size.of(stored_count + 1) else ids_have_run_out(stored_count)
  id
}

// This is the only panic that the map is allowed, and only once it has stored this many entries.
fn ids_have_run_out(stored_count: Size) -> never {
  proved require stored_count == 1 << 56

  panic("the map has given out all of its ids")
}

// Claims are written in terms of the definitions below, which are never compiled.

// The map has the entries that it had before, and this one under the next id.
spec fn XorMap.has_stored(self, before: XorMap, id: Id, key: Bits, value: [u8]) -> Bool {
  Int(id) == before.stored_count
    and @stored_count == before.stored_count + 1
    and not before.entries.has(id)
    and @entries.get(id) is some(entry)
    and identical(entry.key, key)
    and entry.value == value
    and @keeps_all_but(before, id)
}

// The same, and it's an inserted one.
pub spec fn XorMap.has_gained(self, before: XorMap, id: Id, key: Bits, value: [u8]) -> Bool {
  @has_stored(before, id, key, value) and not @is_replacement(id)
}

pub spec fn XorMap.keeps_all_but(self, before: XorMap, id: Id) -> Bool {
  @value_size == before.value_size and every other: Id { other == id or @keeps(before, other) }
}

pub spec fn XorMap.keeps(self, before: XorMap, id: Id) -> Bool {
  identical(@entries.get(id), before.entries.get(id))
    and @is_replacement(id) == before.is_replacement(id)
}

// The entry is in the map, and was stored by retiring.
pub spec fn XorMap.is_replacement(self, id: Id) -> Bool { @replacement_keys.basis.has(id) }

// Any entries that give this one's key also give its value.
spec fn XorMap.agrees_with(self, entry: Entry) -> Bool {
  entry.value.size == @value_size and every ids: [Id] {
    if @gives_key(ids, entry.key) { @combines_to(ids, entry.key, entry.value) }
  }
}
