// Finds the entries that have a retired bit, takes them out, and stores their replacements.
part of xormap

// With more bits than this, reading every key costs about as much as removing their entries.
const few_bits = 64

// Returns the entries that have any of these bits, oldest first.
fn XorMap.ids_having(self, bits: Bits) -> List<Id> {
  claim @are_leaving(bits, result)

  ids = if bits.count() <= few_bits {
    @ids_having_few(bits.list())
  } else {
    @entries.filter_map((id, entry) => if entry.key.has_any(bits) { id } else { none })
  }

  proof lists.distinct_ids_ascend(ids)
  ids.sorted()
}

// `has_any` reads a whole key, which in a large window takes far longer than testing a few bits.
fn XorMap.ids_having_few(self, bits: [Size]) -> List<Id> {
  claim every id: Id {
    result.has(id) == (@entries.get(id) is some(entry) and any bit in bits { entry.key.has(bit) })
  }

  claim are_distinct(result)

  var ids = List<Id>()
  for id, extent in @extents {
    invariant every each: Id {
      ids.has(each)
        == (not _rest.has(each)
          and @entries.get(each) is some(entry)
          and any bit in bits { entry.key.has(bit) })
    }

    invariant are_distinct(ids)

    prove every bit in bits {
      if @entries[id].key.has(bit) { extent.covers(bit) }
    }

    if not bits.any(bit => extent.covers(bit)) { continue }
    key = @entries[id].key
    if bits.any(bit => key.has(bit)) { ids.push(id) }
  }

  ids
}

// Returns the entries that it took out.
internal fn XorMap.remove_all(edit self, ids: [Id]) -> Map<Id, Entry> {
  claim @has_replaced(old self, ids, []) and (old self).has_entries_of(result, ids)
  claim if is_ascending(ids) and (every id in ids { (old @entries).has(id) }) {
    @entries.size == old @entries.size - ids.size
  }

  claim if ids.size == 0 { identical(self, old self) }
  claim @rank() <= (old self).rank()

  var removed_entries = Map<Id, Entry>()
  for at, id in ids {
    invariant @has_replaced(old self, ids[..at], [])
      and (old self).has_entries_of(removed_entries, ids[..at])
    invariant if is_ascending(ids) and (every each in ids { (old @entries).has(each) }) {
      @entries.size == old @entries.size - at
    }

    invariant every each, _ in removed_entries { ids[..at].has(each) }

    prove if not @entries.has(id) { ids[..at].has(id) or not (old @entries).has(id) }
    removed_entries[id] = @remove(id) else continue
  }

  removed_entries
}

// Stores the replacements for the entries that have left, which are in `removed_entries`.
fn XorMap.add_replacements(
  edit self,
  bits: Bits,
  removed: [Id],
  removed_entries: Map<Id, Entry>,
  before: ProofOnly<XorMap>,
) -> List<Replacement> {
  proved require before.are_leaving(bits, removed)
    and before.has_entries_of(removed_entries, removed)
  proved require @has_replaced(before, removed, [])
  claim @has_replaced(before, removed, result)
  claim before.are_all_recipes(bits, removed, result.map(each => each.sources))
  claim @entries.size == old @entries.size + result.size and result.size <= removed.size
  claim if result.size == 0 { identical(self, old self) }

  var parts = XorMap.new(0), replacements = List<Replacement>()
  for at in 0..removed.size {
    // `parts` has the retired bits of each entry that's older than this one.
    invariant parts.has_parts(before, bits, removed[..at])

    // Every entry so far follows from the earlier map, so the next one can't contradict them.
    invariant @has_replaced(before, removed, replacements)
    invariant before.are_all_recipes(bits, removed[..at], replacements.map(each => each.sources))
    invariant @entries.size == old @entries.size + replacements.size and replacements.size <= at
    invariant if replacements.size == 0 { identical(self, old self) }

    sources = next_recipe(edit parts, bits, removed, at, removed_entries, before) else continue

    spec recipes = replacements.map(each => each.sources)
    spec recipe = sources
    proof recipes_come_before(before, bits, removed, at, recipes)
    proof same_entries_combine(before.entries, removed_entries, sources)
    key = combine_keys(removed_entries, sources)
    proof span_shows_surplus(self, before, bits, removed, replacements, sources, key)

    // This also drops a key with no bits, which takes none of the other replacements.
    if @replacement_keys.combine_to(key) { continue }

    entry = Entry { key, value: combine_values(removed_entries, sources, @value_size) }
    proof replacement_agrees(self, before, removed, replacements, sources, entry)
    id = @add_replacement(entry)
    proof kept_recipe_joins(before, bits, removed, at, recipes, sources)
    replacements.push(Replacement { id, sources })
    prove replacements.map(each => each.sources) == recipes + [recipe]
  }

  replacements
}

// Returns the cancellers that have this removed entry's retired bits, followed by the entry, or
// none if it's a canceller itself. Entry n of `parts` is just the retired bits of `removed[n]`, so
// that map's independent entries are the cancellers, and its answers cite only those.
fn next_recipe(
  edit parts: XorMap,
  bits: Bits,
  removed: [Id],
  at: Size,
  removed_entries: Map<Id, Entry>,
  before: ProofOnly<XorMap>,
) -> List<Id>? {
  proved require before.are_leaving(bits, removed) and at < removed.size
  proved require before.has_entries_of(removed_entries, removed)
  proved require parts.has_parts(before, bits, removed[..at])
  claim never panics except [ids_have_run_out]
  claim terminates
  claim parts.has_parts(before, bits, removed[..at + 1])
  claim match result {
    none => before.is_canceller(bits, removed[at])
    some(recipe) => before.is_recipe(bits, recipe) and recipe.last() == removed[at]
  }

  var part = copy removed_entries[removed[at]].key
  part.retain_all(bits)
  older = parts.get(part)
  proof if older is some(answer) {
    answer_gives_recipe(before, parts, bits, removed, at, part, answer.sources)
  } else {
    no_answer_makes_canceller(before, parts, bits, removed, at, part)
  }

  _ = parts.add_quietly(Entry { key: part, value: [] })
  numbers = (try older).sources
  var sources = numbers.map(number => removed[Int(number)])
  sources.push(removed[at])
  sources
}

// Stores an entry as a replacement, which the others don't combine to.
fn XorMap.add_replacement(edit self, take entry: Entry) -> Id {
  proved require @agrees_with(entry) and not @replacement_keys.spans(entry.key)
  claim never panics except [ids_have_run_out]
  claim terminates
  claim @has_stored(old self, result, old entry.key, old entry.value) and @is_replacement(result)
  claim @entries.size == old @entries.size + 1

  id = @add_quietly(entry)
  @replacement_keys.add(id, @entries[id])
  id
}

// Claims are written in terms of the definitions below, which are never compiled.

// The entry is in the map, and its key has one of these bits.
pub spec fn XorMap.leaves(self, bits: Bits, id: Id) -> Bool {
  @entries.get(id) is some(entry) and any bit: Int { bits.has(bit) and entry.key.has(bit) }
}

pub spec fn XorMap.are_leaving(self, bits: Bits, ids: [Id]) -> Bool {
  is_ascending(ids) and every id: Id { ids.has(id) == @leaves(bits, id) }
}

// The exclusive-or of these entries has none of these bits.
pub spec fn XorMap.cancels(self, bits: Bits, ids: [Id]) -> Bool {
  every bit: Int {
    not (bits.has(bit) and combined_bit(@entries, ids, :key_bit(bit)))
  }
}

// The entry leaves, and no combination of older ones that leave has the same retired bits.
pub spec fn XorMap.is_canceller(self, bits: Bits, id: Id) -> Bool {
  opaque
  @leaves(bits, id) and every older: Chosen {
    if every each in older.ids { each < id and @leaves(bits, each) } {
      not @cancels(bits, older.ids + [id])
    }
  }
}

// The last of these is a leaving entry, and the rest are older cancellers that have its retired
// bits.
pub spec fn XorMap.is_recipe(self, bits: Bits, ids: [Id]) -> Bool {
  ids.size > 0
    and is_ascending(ids)
    and (every id in ids { @leaves(bits, id) })
    and (every at in 0..ids.size - 1 { @is_canceller(bits, ids[at]) })
    and @cancels(bits, ids)
}

// Like `Chosen`, for any number of recipes.
pub spec data ChosenRecipes { recipes: List<List<Id>> }

// A bit is in the exclusive-or of some recipes' replacements if an odd number of them have it.
pub spec fn XorMap.mixed_bit(self, recipes: [List<Id>], bit: Int) -> Bool {
  recipes.count(ids => combined_bit(@entries, ids, :key_bit(bit))) % 2 == 1
}

// The recipe is one of these that comes before `ids`, or is just a replacement that stays.
pub spec fn XorMap.counts_against(
  self,
  bits: Bits,
  recipes: [List<Id>],
  ids: [Id],
  recipe: List<Id>,
) -> Bool {
  (recipes.has(recipe) and newest(recipe) < newest(ids))
    or (recipe.size == 1 and @is_replacement(recipe[0]) and not @leaves(bits, recipe[0]))
}

// The chosen recipes all count against this one, and combine to the same key as it does.
pub spec fn XorMap.stand_for(
  self,
  bits: Bits,
  chosen: ChosenRecipes,
  recipes: [List<Id>],
  ids: [Id],
) -> Bool {
  (every each in chosen.recipes { @counts_against(bits, recipes, ids, each) }) and every bit: Int {
    @mixed_bit(chosen.recipes, bit) == combined_bit(@entries, ids, :key_bit(bit))
  }
}

// Other replacements combine to this recipe's key. If that has no bits, it takes none of them.
pub spec fn XorMap.is_surplus(self, bits: Bits, recipes: [List<Id>], ids: [Id]) -> Bool {
  opaque
  any chosen: ChosenRecipes { @stand_for(bits, chosen, recipes, ids) }
}

pub spec fn XorMap.is_dropped(self, bits: Bits, recipes: [List<Id>], id: Id) -> Bool {
  any ids: [Id] {
    @is_recipe(bits, ids) and ids.last() == id and @is_surplus(bits, recipes, ids)
  }
}

// There's a recipe for each of these entries that isn't a canceller or dropped, in the same order.
pub spec fn XorMap.are_all_recipes(self, bits: Bits, leaving: [Id], recipes: [List<Id>]) -> Bool {
  (every ids in recipes {
    @is_recipe(bits, ids) and not @is_surplus(bits, recipes, ids) and leaving.has(newest(ids))
  })
    and (every at in 1..recipes.size { newest(recipes[at - 1]) < newest(recipes[at]) })
    and every id in leaving {
      @is_canceller(bits, id)
        or @is_dropped(bits, recipes, id)
        or any ids in recipes { newest(ids) == id }
    }
}

pub spec fn newest(recipe: [Id]) -> Id { recipe.last() else Id(-1) }

// The map has lost just the removed entries, and gained just the replacements, under the next ids.
// Each of those is the exclusive-or of its sources.
pub spec fn XorMap.has_replaced(
  self,
  before: XorMap,
  removed: [Id],
  replacements: [Replacement],
) -> Bool {
  @value_size == before.value_size
    and @stored_count == before.stored_count + replacements.size
    and (every id: Id {
      if Int(id) < before.stored_count {
        if removed.has(id) { not @entries.has(id) } else { @keeps(before, id) }
      }
    })
    and every at, each in replacements {
      Int(each.id) == before.stored_count + at
        and @is_replacement(each.id)
        and @entries.get(each.id) is some(entry)
        and before.combines_to(each.sources, entry.key, entry.value)
    }
}

// `removed_entries` has the map's entries for these ids.
internal spec fn XorMap.has_entries_of(self, removed_entries: Map<Id, Entry>, ids: [Id]) -> Bool {
  every id in ids { identical(removed_entries.get(id), @entries.get(id)) }
}

// Entry n has just the retired bits of `removed[n]`, and is only independent if that's a canceller.
spec fn XorMap.has_parts(self, whole: XorMap, bits: Bits, removed: [Id]) -> Bool {
  @value_size == 0
    and @stored_count == removed.size
    and (every number: Id { @entries.has(number) == (0 <= Int(number) < removed.size) })
    and every number, part in @entries {
      whole.entries.get(removed[Int(number)]) is some(entry)
        and is_part(part.key, entry.key, bits)
        and (whole.is_canceller(bits, removed[Int(number)]) or not @is_independent(number))
    }
}

spec fn is_part(part: Bits, key: Bits, bits: Bits) -> Bool {
  every bit: Int { part.has(bit) == (key.has(bit) and bits.has(bit)) }
}
