// Shows that retiring forgets the retired bits and nothing else. A combination of the old entries
// differs from one of the new entries only by some cancellers. If it has no retired bit, those have
// to cancel out altogether.
part of xormap

// This is the part of what `retire` claims that's about which entries leave and which are made.
spec fn XorMap.has_retired(self, before: XorMap, bits: Bits, retirement: Retirement) -> Bool {
  before.are_leaving(bits, retirement.removed)
    and before.are_all_recipes(
      bits,
      retirement.removed,
      retirement.replacements.map(each => each.sources),
    )
    and @has_replaced(before, retirement.removed, retirement.replacements)
}

proof fn retired_bits_are_gone(
  map: XorMap,
  before: XorMap,
  bits: Bits,
  retirement: Retirement,
  ids: [Id],
) {
  require map.has_retired(before, bits, retirement)
  claim map.cancels(bits, ids)

  prove every id in ids { not map.leaves(bits, id) } by {
    at = Int(id) - before.stored_count
    if 0 <= at < retirement.replacements.size {
      prove before.cancels(bits, retirement.replacements[at].sources)
    }
  }
}

proof fn older_ones_leave_a_bit(map: XorMap, bits: Bits, id: Id, older: Chosen) {
  require map.is_canceller(bits, id),
    every each in older.ids { each < id and map.leaves(bits, each) }
  claim not map.cancels(bits, older.ids + [id])
}

spec fn XorMap.gives_no_bits(self, ids: [Id]) -> Bool {
  every bit: Int { not combined_bit(@entries, ids, :key_bit(bit)) }
}

// The newest one is listed an even number of times, or the older ones would have its retired bits.
proof fn cancellers_cancel_altogether(map: XorMap, bits: Bits, ids: [Id]) {
  require map.are_cancellers(bits, ids), map.cancels(bits, ids)
  decreases ids.size
  claim map.gives_no_bits(ids)

  if ids.size > 0 {
    id = lists.highest(ids)
    older = ids.filter(each => each != id)
    copies_cancel_in_pairs(map.entries, ids, id)
    older_ones_leave_a_bit(map, bits, id, Chosen { ids: older })
    prove ids.count_of(id) % 2 != 1
    cancellers_cancel_altogether(map, bits, older)
  }
}

spec fn XorMap.are_cancellers(self, bits: Bits, ids: [Id]) -> Bool {
  every id in ids { @is_canceller(bits, id) }
}

// Entries of the map after retiring, and cancellers from the map before it.
spec data Rewrite { kept: List<Id>, cancellers: List<Id> }

// Together they give the same key as these old entries did, and use no other inserted entry.
spec fn XorMap.is_rewrite(self, before: XorMap, bits: Bits, ids: [Id], rewrite: Rewrite) -> Bool {
  (every id in rewrite.kept { @entries.has(id) and (ids.has(id) or @is_replacement(id)) })
    and before.are_cancellers(bits, rewrite.cancellers)
    and every bit: Int {
      combined_bit(before.entries, ids, :key_bit(bit))
        == (combined_bit(@entries, rewrite.kept, :key_bit(bit))
          != combined_bit(before.entries, rewrite.cancellers, :key_bit(bit)))
    }
}

spec fn XorMap.can_rewrite(self, before: XorMap, bits: Bits, ids: [Id]) -> Bool {
  any rewrite: Rewrite { @is_rewrite(before, bits, ids, rewrite) }
}

// `kept` is the recipe's replacement, or the other ones that it was dropped for.
proof fn recipe_rewrites(map: XorMap, before: XorMap, bits: Bits, recipe: [Id], kept: [Id]) {
  require before.is_recipe(bits, recipe)
  require every id in kept { map.is_replacement(id) }
  require every bit: Int {
    combined_bit(map.entries, kept, :key_bit(bit))
      == combined_bit(before.entries, recipe, :key_bit(bit))
  }

  claim map.can_rewrite(before, bits, [newest(recipe)])

  cancellers = recipe[..recipe.size - 1]
  prove map.is_rewrite(before, bits, [newest(recipe)], Rewrite { kept, cancellers })
}

proof fn surplus_rewrites(
  map: XorMap,
  before: XorMap,
  bits: Bits,
  retirement: Retirement,
  recipe: [Id],
) {
  spec recipes = retirement.replacements.map(each => each.sources)

  require before.are_leaving(bits, retirement.removed)
  require map.has_replaced(before, retirement.removed, retirement.replacements)
  require before.is_recipe(bits, recipe), before.is_surplus(bits, recipes, recipe)

  claim map.can_rewrite(before, bits, [newest(recipe)])

  prove every chosen: ChosenRecipes {
    if before.stand_for(bits, chosen, recipes, recipe) {
      map.can_rewrite(before, bits, [newest(recipe)])
    }
  } by {
    kept = chosen.recipes.map(each => made_from(retirement.replacements, each))
    chosen_recipes_are_replacements(
      map, before, bits, retirement.removed, retirement.replacements, chosen, recipe,
    )
    recipe_rewrites(map, before, bits, recipe, kept)
  }
}

proof fn entry_rewrites(map: XorMap, before: XorMap, bits: Bits, retirement: Retirement, id: Id) {
  require map.has_retired(before, bits, retirement), before.entries.has(id)
  claim map.can_rewrite(before, bits, [id])

  if not before.leaves(bits, id) {
    prove map.is_rewrite(before, bits, [id], Rewrite { kept: [id], cancellers: [] })
  } else if before.is_canceller(bits, id) {
    prove map.is_rewrite(before, bits, [id], Rewrite { kept: [], cancellers: [id] })
  } else if retirement.replacements.first_where(each => newest(each.sources) == id) is some(made) {
    recipe_rewrites(map, before, bits, made.sources, [made.id])
  } else {
    recipes = retirement.replacements.map(each => each.sources)
    prove before.is_dropped(bits, recipes, id)
    prove every recipe: [Id] {
      if before.is_recipe(bits, recipe)
          and recipe.last() == id
          and before.is_surplus(bits, recipes, recipe) {
        map.can_rewrite(before, bits, [id])
      }
    } by {
      surplus_rewrites(map, before, bits, retirement, recipe)
    }
  }
}

proof fn rewrites_join(map: XorMap, before: XorMap, bits: Bits, a: [Id], b: [Id]) {
  require map.can_rewrite(before, bits, a), map.can_rewrite(before, bits, b)
  claim map.can_rewrite(before, bits, a + b)

  prove every first: Rewrite {
    every second: Rewrite {
      if map.is_rewrite(before, bits, a, first) and map.is_rewrite(before, bits, b, second) {
        map.can_rewrite(before, bits, a + b)
      }
    }
  } by {
    both = Rewrite {
      kept: first.kept + second.kept,
      cancellers: first.cancellers + second.cancellers,
    }

    prove map.is_rewrite(before, bits, a + b, both)
  }
}

proof fn entries_rewrite(
  map: XorMap,
  before: XorMap,
  bits: Bits,
  retirement: Retirement,
  ids: [Id],
) {
  require map.has_retired(before, bits, retirement), every id in ids { before.entries.has(id) }
  decreases ids.size
  claim map.can_rewrite(before, bits, ids)

  if ids.last() is some(last) {
    earlier = ids[..ids.size - 1]
    entries_rewrite(map, before, bits, retirement, earlier)
    entry_rewrites(map, before, bits, retirement, last)
    rewrites_join(map, before, bits, earlier, [last])
  }
}

// Some entries give the key, without any of those that are gone.
spec fn XorMap.gives_without(self, gone: [Id], key: Bits) -> Bool {
  any chosen: Chosen { @gives_key(chosen.ids, key) and are_apart(chosen.ids, gone) }
}

spec fn are_apart(a: [Id], b: [Id]) -> Bool {
  every id in a { not b.has(id) }
}

proof fn chosen_entries_give(map: XorMap, gone: [Id], key: Bits, chosen: Chosen) {
  require map.gives_key(chosen.ids, key), are_apart(chosen.ids, gone)
  claim map.gives_without(gone, key)
}

proof fn nothing_else_is_lost(
  map: XorMap,
  before: XorMap,
  bits: Bits,
  retirement: Retirement,
  gone: [Id],
  ids: [Id],
  key: Bits,
) {
  require map.has_retired(before, bits, retirement)
  require every id in gone { before.entries.has(id) and not before.is_replacement(id) }
  require before.gives_key(ids, key), before.cancels(bits, ids), are_apart(ids, gone)
  claim map.gives_without(gone, key)

  entries_rewrite(map, before, bits, retirement, ids)
  prove every rewrite: Rewrite {
    if map.is_rewrite(before, bits, ids, rewrite) { map.gives_without(gone, key) }
  } by {
    retired_bits_are_gone(map, before, bits, retirement, rewrite.kept)
    cancellers_cancel_altogether(before, bits, rewrite.cancellers)
    chosen_entries_give(map, gone, key, Chosen { ids: rewrite.kept })
  }
}

// Tracing only brings in entries that left.
proof fn tracing_stays_apart(
  map: XorMap,
  before: XorMap,
  bits: Bits,
  retirement: Retirement,
  gone: [Id],
  ids: [Id],
) {
  require map.has_retired(before, bits, retirement), are_apart(ids, gone)
  require every id in gone { not before.leaves(bits, id) }
  decreases ids.size
  claim are_apart(before.traced(retirement.replacements, ids), gone)

  if ids.last() is some(last) {
    tracing_stays_apart(map, before, bits, retirement, gone, ids[..ids.size - 1])
  }
}

// `retired` and `plain` are `map` and `before` without some inserted entries that stayed.
internal proof fn answers_agree(
  map: XorMap,
  before: XorMap,
  bits: Bits,
  retirement: Retirement,
  gone: [Id],
  retired: XorMap,
  plain: XorMap,
  key: Bits,
  retired_answer: Answer?,
  plain_answer: Answer?,
) {
  require map.has_retired(before, bits, retirement)
  require every id in gone {
    before.entries.has(id) and not before.is_replacement(id) and not before.leaves(bits, id)
  }

  require retired.has_replaced(map, gone, []), plain.has_replaced(before, gone, [])
  require retired.is_answer(key, retired_answer), plain.is_answer(key, plain_answer)
  claim if any bit: Int { bits.has(bit) and key.has(bit) } {
    retired_answer is none
  } else {
    retired_answer?.value == plain_answer?.value
  }

  if retired_answer is some(answer) {
    traced = before.traced(retirement.replacements, answer.sources)
    same_entries_combine(retired.entries, map.entries, answer.sources)
    retired_bits_are_gone(map, before, bits, retirement, answer.sources)
    tracing_keeps_combination(
      map, before, retirement.removed, retirement.replacements, answer.sources,
    )
    tracing_stays_apart(map, before, bits, retirement, gone, answer.sources)
    same_entries_combine(plain.entries, before.entries, traced)
    prove plain.combines_to(traced, key, answer.value)
    answer_covers(plain, key, plain_answer, traced)
    if plain_answer is some(other) { one_value(plain, traced, key, answer.value, other.value) }
  } else if plain_answer is some(answer)
      and every bit: Int { not (bits.has(bit) and key.has(bit)) } {
    same_entries_combine(plain.entries, before.entries, answer.sources)
    nothing_else_is_lost(map, before, bits, retirement, gone, answer.sources, key)

    // This is a contradiction, since any such entries would have given an answer.
    prove every chosen: Chosen {
      if map.gives_key(chosen.ids, key) and are_apart(chosen.ids, gone) {
        retired_answer is not none
      }
    } by {
      same_entries_combine(retired.entries, map.entries, chosen.ids)
      answer_covers(retired, key, retired_answer, chosen.ids)
    }
  }
}
