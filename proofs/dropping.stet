// Shows that retiring drops just the replacements that its earlier ones combine to.
part of xormap

// Entry n has the key that `recipes[n]` gives in the whole map.
spec fn XorMap.has_keys(self, whole: XorMap, recipes: [List<Id>]) -> Bool {
  @value_size == 0
    and @stored_count == recipes.size
    and (every number: Id { @entries.has(number) == (0 <= Int(number) < recipes.size) })
    and every number, entry in @entries { whole.gives_key(recipes[Int(number)], entry.key) }
}

// Entries that have some recipes' keys combine as those recipes do.
proof fn recipes_combine(whole: XorMap, map: XorMap, recipes: [List<Id>], ids: [Id]) {
  require ids.size == recipes.size
  require every at, id in ids {
    map.entries.get(id) is some(entry) and whole.gives_key(recipes[at], entry.key)
  }

  decreases ids.size
  claim every bit: Int {
    combined_bit(map.entries, ids, :key_bit(bit)) == whole.mixed_bit(recipes, bit)
  }

  if ids.size > 0 {
    recipes_combine(whole, map, recipes[..ids.size - 1], ids[..ids.size - 1])
  }
}

proof fn answer_shows_surplus(
  whole: XorMap,
  earlier: XorMap,
  recipes: [List<Id>],
  recipe: [Id],
  key: Bits,
  found: Answer?,
) {
  require earlier.has_keys(whole, recipes), whole.gives_key(recipe, key)
  require earlier.is_answer(key, found), every each in recipes { newest(each) < newest(recipe) }
  claim whole.is_surplus(recipes, recipe) == (found is not none)

  if found is some(answer) {
    cited = answer.sources.map(number => recipes[Int(number)])
    recipes_combine(whole, earlier, cited, answer.sources)
  } else {
    prove every chosen: ChosenRecipes { not whole.stand_for(chosen, recipes, recipe) } by {
      if whole.stand_for(chosen, recipes, recipe) {
        numbers = chosen.recipes.map(each => Id(recipes.find(each) else 0))
        recipes_combine(whole, earlier, chosen.recipes, numbers)
        answer_covers(earlier, key, none, numbers)
      }
    }
  }
}

proof fn recipes_come_before(
  map: XorMap,
  bits: Bits,
  leaving: [Id],
  at: Size,
  recipes: [List<Id>],
) {
  require is_ascending(leaving), at < leaving.size
  require map.are_all_recipes(bits, leaving[..at], recipes)
  claim every each in recipes { newest(each) < leaving[at] }
}

// Whether a recipe is surplus doesn't depend on those that come after it.
proof fn later_recipe_is_no_help(map: XorMap, recipes: [List<Id>], later: List<Id>, recipe: [Id]) {
  require newest(recipe) <= newest(later)
  claim map.is_surplus(recipes + [later], recipe) == map.is_surplus(recipes, recipe)
}

proof fn kept_recipe_joins(
  map: XorMap,
  bits: Bits,
  leaving: [Id],
  at: Size,
  recipes: [List<Id>],
  recipe: List<Id>,
) {
  require is_ascending(leaving), at < leaving.size
  require map.are_all_recipes(bits, leaving[..at], recipes)
  require map.is_recipe(bits, recipe), recipe.last() == leaving[at]
  require not map.is_surplus(recipes, recipe)
  claim map.are_all_recipes(bits, leaving[..at + 1], recipes + [recipe])

  all_ascend(leaving)
  prove every ids in recipes + [recipe] { not map.is_surplus(recipes + [recipe], ids) } by {
    later_recipe_is_no_help(map, recipes, recipe, ids)
  }

  prove every ids: [Id] {
    if newest(ids) <= newest(recipe) and map.is_surplus(recipes, ids) {
      map.is_surplus(recipes + [recipe], ids)
    }
  }

  prove every id in leaving[..at] {
    if map.is_dropped(bits, recipes, id) { map.is_dropped(bits, recipes + [recipe], id) }
  }
}
