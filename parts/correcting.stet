// Changes an entry's value, or finds the other entries that confirm the one that it has.
part of xormap

// Returns what a spare that uses the slot, and its other slots, give for the slot's own key.
fn XorMap.answer_through(self, spare: Id, slot: Size) -> Answer {
  proved require @spares.has(spare) and @spares[spare].has(slot) and slot < @basis.occupants.size
  claim @basis.occupants[slot] is some(id)
    and @combines_to(result.sources, @entries[id].key, result.value)
    and not result.sources.has(id)
  claim is_ascending(result.sources)

  var others = copy @spares[spare]
  others.remove(slot)
  proof heir_can_replace(@entries[spare], @spares[spare], others, @basis.echelon.held, slot)
  var sources = @answer(others).sources
  proof joined_ids_combine(@entries, sources, [spare])
  proof lists.all_ascend(sources)
  sources.push(spare)
  proof lists.distinct_ids_ascend(sources)
  sources.sort()
  Answer { value: combine_values(@entries, sources, @value_size), sources }
}

// Returns the old value. Elimination only involves keys, so none of it has to be done again.
fn XorMap.replace_value(edit self, id: Id, slot: Size, value: [u8]) -> List<u8> {
  proved require slot < @basis.occupants.size
    and @basis.occupants[slot] == id
    and value.size == @value_size
  proved require every _, slots in @spares { not slots.has(slot) }
  claim result == (old @entries)[id].value and @has_corrected(old self, id, value)
  claim identical(@basis.occupants, old @basis.occupants)
    and identical(@basis.echelon.rows, old @basis.echelon.rows)

  old_value = replace(edit @entries[id].value, value)
  @basis.revalue(id, proof_only(@entries[id]))
  @replacement_keys.revalue(id, proof_only(@entries[id]))
  proof basis.other_slot_keeps_spares(
    @entries,
    @spares,
    old @basis.echelon.held,
    @basis.echelon.held,
    slot,
  )
  old_value
}

// Claims are written in terms of the definitions below, which are never compiled.

// This entry has the value, and the key that it had. No other entry, nor the next id, has changed,
// and the same entries are independent, and replacements.
pub spec fn XorMap.has_corrected(self, before: XorMap, id: Id, value: [u8]) -> Bool {
  before.entries.get(id) is some(was)
    and @entries.get(id) is some(entry)
    and identical(entry.key, was.key)
    and entry.value == value
    and @keeps_all_but(before, id)
    and @is_replacement(id) == before.is_replacement(id)
    and @stored_count == before.stored_count
    and every each: Id { @is_independent(each) == before.is_independent(each) }
}

// Some other entries combine to this one's key.
pub spec fn XorMap.follows_from_others(self, id: Id) -> Bool {
  opaque
  @entries.get(id) is some(entry)
    and any others: Chosen { @gives_key(others.ids, entry.key) and not others.ids.has(id) }
}

// A bit that was known is listed just if the entries that gave its value no longer give that.
pub spec fn XorMap.lists_changes(self, before: XorMap, changed: [KnownBit]) -> Bool {
  every bit: Size {
    every ids: [Id] {
      every value: [u8] {
        if before.gives_bit(ids, bit, value) {
          lists_bit(changed, bit) == not @gives_bit(ids, bit, value)
        }
      }
    }
  }
}
