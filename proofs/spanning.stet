// Describes what the replacements' keys combine to by their entries' ids, and not by their slots.
part of replacement_keys

// Any slots that give a key have its pivots, and so do the ones that reducing it took.
proof fn rest_shows_span(keys: ReplacementKeys, key: Bits, rest: Row) {
  require rest.is_rest_of(key, keys.basis.echelon.held)
  require every pivot, _ in keys.basis.echelon.rows { not rest.bits.has(pivot) }
  claim keys.spans(key) == every bit: Int { not rest.bits.has(bit) }

  if any bit: Int { rest.bits.has(bit) } {
    prove every picks: SpecSet<Int> { not keys.slots_give(picks, key) } by {
      if keys.slots_give(picks, key) {
        echelon.same_pivots_same_sum(
          keys.basis.echelon.rows,
          keys.basis.echelon.held,
          picks,
          members(rest.slots),
        )
      }
    }
  }
}

pub proof fn given_key_is_spanned(
  keys: ReplacementKeys,
  entries: Map<Id, Entry>,
  ids: [Id],
  key: Bits,
) {
  require keys.basis.belongs_to(entries),
    keys.basis.has_all(ids),
    keys_combine_to(entries, ids, key)
  claim keys.spans(key)

  basis.slots_give_entries(keys.basis, entries, Map<Id, FlooredSet>(), ids)
}

pub proof fn spanned_key_is_given(keys: ReplacementKeys, entries: Map<Id, Entry>, key: Bits) {
  require keys.basis.belongs_to(entries), keys.spans(key)
  claim keys.entries_give(entries, key)

  prove every picks: SpecSet<Int> {
    if keys.slots_give(picks, key) { keys.entries_give(entries, key) }
  } by {
    basis.ids_in_slots(keys.basis, entries, picks)
  }
}
