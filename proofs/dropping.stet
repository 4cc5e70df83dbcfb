// Shows that retiring drops just the replacements that the other ones combine to.
part of xormap

// Entries that have some recipes' keys combine as those recipes do.
proof fn recipes_combine(whole: XorMap, map: XorMap, recipes: [List<Id>], ids: [Id]) {
  require ids.size == recipes.size
  require every at, id in ids {
    map.entries.get(id) is some(entry) and whole.gives_key(recipes[at], entry.key)
  }

  decreases ids.size
  claim every bit: Int {
    combined_bit(map.entries, ids, :key_bit(bit)) == whole.mixed_bit(recipes, bit)
  }

  if ids.size > 0 {
    recipes_combine(whole, map, recipes[..ids.size - 1], ids[..ids.size - 1])
  }
}

// The replacement that was made from this recipe, or else the one that it names.
spec fn made_from(replacements: [Replacement], recipe: List<Id>) -> Id {
  replacements.first_where(each => each.sources == recipe)?.id else newest(recipe)
}

// The recipes that stand for another are all replacements by now, which combine to its key.
proof fn chosen_recipes_are_replacements(
  map: XorMap,
  before: XorMap,
  bits: Bits,
  removed: [Id],
  replacements: [Replacement],
  chosen: ChosenRecipes,
  recipe: [Id],
) {
  spec ids = chosen.recipes.map(each => made_from(replacements, each))

  require before.are_leaving(bits, removed), map.has_replaced(before, removed, replacements)
  require before.stand_for(bits, chosen, replacements.map(each => each.sources), recipe)

  claim every id in ids { map.is_replacement(id) }
  claim every bit: Int {
    combined_bit(map.entries, ids, :key_bit(bit))
      == combined_bit(before.entries, recipe, :key_bit(bit))
  }

  recipes_combine(before, map, chosen.recipes, ids)
}

proof fn span_shows_surplus(
  map: XorMap,
  before: XorMap,
  bits: Bits,
  removed: [Id],
  replacements: [Replacement],
  recipe: [Id],
  key: Bits,
) {
  spec recipes = replacements.map(each => each.sources)
  spec keys = map.replacement_keys

  require before.are_leaving(bits, removed), map.has_replaced(before, removed, replacements)
  require before.gives_key(recipe, key), every each in recipes { newest(each) < newest(recipe) }

  claim before.is_surplus(bits, recipes, recipe) == keys.spans(key)

  if keys.spans(key) {
    replacement_keys.spanned_key_is_given(keys, map.entries, key)
    prove every chosen: Chosen {
      if keys.basis.has_all(chosen.ids) and keys_combine_to(map.entries, chosen.ids, key) {
        before.is_surplus(bits, recipes, recipe)
      }
    } by {
      traced = chosen.ids.map(id => before.origins(replacements, id))
      prove every at, id in chosen.ids {
        before.counts_against(bits, recipes, recipe, traced[at])
          and before.gives_key(traced[at], map.entries[id].key)
      }

      recipes_combine(before, map, traced, chosen.ids)
      prove before.stand_for(bits, ChosenRecipes { recipes: traced }, recipes, recipe)
    }
  } else {
    prove every chosen: ChosenRecipes { not before.stand_for(bits, chosen, recipes, recipe) } by {
      if before.stand_for(bits, chosen, recipes, recipe) {
        chosen_recipes_are_replacements(map, before, bits, removed, replacements, chosen, recipe)
        ids = chosen.recipes.map(each => made_from(replacements, each))
        replacement_keys.given_key_is_spanned(keys, map.entries, ids, key)
      }
    }
  }
}

proof fn recipes_come_before(
  map: XorMap,
  bits: Bits,
  removed: [Id],
  at: Size,
  recipes: [List<Id>],
) {
  require is_ascending(removed), at < removed.size
  require map.are_all_recipes(bits, removed[..at], recipes)
  claim every each in recipes { newest(each) < removed[at] }
}

// Whether a recipe is surplus doesn't depend on those that come after it.
proof fn later_recipe_is_no_help(
  map: XorMap,
  bits: Bits,
  recipes: [List<Id>],
  later: List<Id>,
  recipe: [Id],
) {
  require newest(recipe) <= newest(later)
  claim map.is_surplus(bits, recipes + [later], recipe) == map.is_surplus(bits, recipes, recipe)
}

proof fn kept_recipe_joins(
  map: XorMap,
  bits: Bits,
  removed: [Id],
  at: Size,
  recipes: [List<Id>],
  recipe: List<Id>,
) {
  require is_ascending(removed), at < removed.size
  require map.are_all_recipes(bits, removed[..at], recipes)
  require map.is_recipe(bits, recipe), recipe.last() == removed[at]
  require not map.is_surplus(bits, recipes, recipe)
  claim map.are_all_recipes(bits, removed[..at + 1], recipes + [recipe])

  lists.all_ascend(removed)
  prove every ids in recipes + [recipe] { not map.is_surplus(bits, recipes + [recipe], ids) } by {
    later_recipe_is_no_help(map, bits, recipes, recipe, ids)
  }

  prove every ids: [Id] {
    if newest(ids) <= newest(recipe) and map.is_surplus(bits, recipes, ids) {
      map.is_surplus(bits, recipes + [recipe], ids)
    }
  }

  prove every id in removed[..at] {
    if map.is_dropped(bits, recipes, id) { map.is_dropped(bits, recipes + [recipe], id) }
  }
}

internal proof fn no_replacements_cancel(map: XorMap, ids: [Id]) {
  require is_ascending(ids), ids.size > 0, every id in ids { map.is_replacement(id) }
  claim any bit: Int { combined_bit(map.entries, ids, :key_bit(bit)) }

  basis.nothing_cancels(map.replacement_keys.basis, map.entries, ids)
}

// Otherwise a spare would cancel out with the entries in its slots.
internal proof fn replacements_alone_are_independent(map: XorMap) {
  require every id, _ in map.entries { map.is_replacement(id) }
  claim map.size() == map.rank()

  if map.spares.keys().first() is some(spare) {
    picks = members(map.spares[spare])
    ids = map.basis.ids_in(picks)
    basis.ids_in_slots(map.basis, map.entries, picks)
    joined_ids_combine(map.entries, ids, [spare])
    basis.nothing_cancels(map.replacement_keys.basis, map.entries, ids + [spare])
  }
}
