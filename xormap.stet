// A map keyed by bit vectors that answers for any exclusive-or of its keys.
//
// Knowing the values of two keys gives the value of their exclusive-or. The map finds which of its
// entries combine to a key by Gauss-Jordan elimination. That only involves keys, so each value is
// stored once, as it was given, and values are combined only when an answer is wanted.

pub module

must only panic explicitly

part proofs/entries
part proofs/complete
part proofs/basis
part proofs/retiring
part proofs/dropping
part proofs/forgetting
part proofs/correcting

import bitset { BitSet }
import ./echelon { Echelon, Row, are_distinct }
import ./floored_set { FlooredSet }
import ./independent_keys { IndependentKeys }
import ./proofs/sums { Held, are_occupied, members, sum }

// A key is the set of the positions of its 1 bits, so `Bits.of([0, 2])` is binary 101.
pub type Bits = BitSet

// Names an entry. A map numbers its entries from 0 as it stores them, and never reuses a number.
pub type Id = distinct Int

pub data Entry { key: Bits, value: List<u8> }

// A value, and the entries whose exclusive-or gives it, oldest first.
pub data Answer { value: List<u8>, sources: List<Id> }

// The value of the key that has only this bit.
pub data KnownBit { bit: Size, value: List<u8> }

pub type Insertion =
  // The key had no answer. The entry is stored, and these single bits, in ascending order, have
  // just become known.
  | new(Id, List<KnownBit>)
  // The key already had this value. The entry is stored, and can stand in for one that's removed.
  | redundant(Id)
  // The key has the other value that's in this answer. Nothing is stored.
  | contradictory(Answer)

pub type Correction =
  // The entry had this value, and has the new one. These known bits, in ascending order, have
  // changed to the values that they're listed with.
  | corrected(List<u8>, List<KnownBit>)
  // No entry has the id.
  | missing
  // The other entries in this answer give the entry's key the value that it has, so it keeps it.
  | contradictory(Answer)

pub data Retirement {
  // The retired bits that were known just before, in ascending order.
  known: List<KnownBit>,
  // The entries that left the map because they had a retired bit, oldest first.
  removed: List<Id>,
  // The entries that were stored in their place, oldest first.
  replacements: List<Replacement>,
}

// An entry that retiring stored, and the removed ones whose exclusive-or it is, oldest first.
pub data Replacement { id: Id, sources: List<Id> }

pub data WrongValueSize { expected: Size, actual: Size }

WrongValueSize is Shown {
  fn text(self) -> Text {
    "the value's size is {@actual}, and the map's value size is {@expected}"
  }
}

pub type XorMap {
  pub readonly value_size: Size,
  entries: Map<Id, Entry>,
  // Where each entry's bits lie, so that a search for one can pass over most keys unread.
  extents: Map<Id, Extent>,
  // How many entries have ever been stored, which is also the next one's id.
  stored_count: Size,
  // The entries that answers cite, whose keys are independent. A position here is called a slot,
  // and is reused after a removal, so that sets of slots don't grow as ids do.
  basis: List<Id?>,
  // The other entries, each with the slots of those that combine to it.
  spares: Map<Id, FlooredSet>,
  echelon: Echelon,
  // The keys of the entries that retiring stored.
  replacement_keys: IndependentKeys,
}
  claim every id, entry in @entries { Int(id) < @stored_count and entry.value.size == @value_size }
  claim every id, _ in @entries { @spares.has(id) != @basis.has(id) }
  claim @echelon.rows.size + @spares.size == @entries.size
  claim fills_slots(@basis, @entries, @echelon.held)
  claim every id, slots in @spares {
    @entries.has(id) and is_sum_of(@entries[id], slots, @echelon.held)
  }

  claim every id: Id { @extents.has(id) == @entries.has(id) }
  claim every id, entry in @entries { @extents[id].covers_all(entry.key) }
  claim @replacement_keys.belong_to(@entries)

// The positions from a key's lowest bit up to its highest.
data Extent { lowest: Size, highest: Size }

fn Extent.of(key: Bits) -> Extent {
  claim result.covers_all(key)

  bits = key.list()
  Extent { lowest: bits.first() else 0, highest: bits.last() else 0 }
}

fn Extent.covers(self, bit: Int) -> Bool { @lowest <= bit <= @highest }

// Returns an empty map, each of whose values will have this many bytes.
pub fn XorMap.new(value_size: Size) -> XorMap {
  claim never panics
  claim result.value_size == value_size and every id: Id { result.entry(id) is none }
  claim result.stored_count == 0

  XorMap {
    value_size,
    entries: Map(),
    extents: Map(),
    stored_count: 0,
    basis: [],
    spares: Map(),
    echelon: Echelon.new(),
    replacement_keys: IndependentKeys.new(),
  }
}

// Returns the number of entries, including the redundant ones.
pub fn XorMap.size(self) -> Size {
  claim never panics
  claim result == @ids().size

  @entries.size
}

// Returns the number of independent entries. The map has answers for 2^rank keys.
pub fn XorMap.rank(self) -> Size {
  claim never panics
  claim result == @ids().count(id => @is_independent(id))

  proof count_independent(self)
  @echelon.rows.size
}

// Returns the ids of all the entries, oldest first.
pub fn XorMap.ids(self) -> List<Id> {
  claim never panics
  claim terminates
  claim every id: Id { result.has(id) == (@entry(id) is not none) }
  claim is_ascending(result)
  claim is_permutation(result, @entries.keys())

  @entries.keys().sorted()
}

// Returns an entry as it was inserted or last corrected, or none if it isn't in the map.
pub fn XorMap.entry(self, id: Id) -> read Entry? {
  claim never panics
  claim identical(result, @entries.get(id))

  @entries.get(id)
}

// Returns the value that the entries imply for a key, or none if no combination of them gives it.
pub fn XorMap.get(self, key: Bits) -> Answer? {
  claim never panics
  claim terminates
  claim if result is some(answer) { @combines_to(answer.sources, key, answer.value) }
  claim if result is some(answer) {
    is_ascending(answer.sources) and @are_independent(answer.sources)
  }

  // No combination is missed, and they all have the same value.
  claim every ids: [Id] {
    if @gives_key(ids, key) {
      result is some(answer) and @combines_to(ids, key, answer.value)
    }
  }

  claim every bit: Size {
    if is_only(key, bit) { (result is not none) == @knows_bit(bit) }
  }

  rest = @echelon.reduce(key)
  proof reducing_finds_all(self, key, rest)
  proof reducing_finds_bits(self, key, rest)
  if rest.first_bit() is none { @answer(rest.slots) } else { none }
}

// Returns every single bit whose value is known, in ascending order.
pub fn XorMap.known_bits(self) -> List<KnownBit> {
  claim never panics
  claim terminates
  claim every bit: Size { lists_bit(result, bit) == @knows_bit(bit) }
  claim @are_right(result)

  @known(@echelon.solved_bits())
}

// Stores an entry, unless it contradicts those that are already stored.
pub fn XorMap.insert(edit self, key: Bits, value: [u8]) -> Insertion fails WrongValueSize {
  claim never panics except [ids_have_run_out]
  claim terminates
  claim fails == (value.size != old @value_size)
  claim if fails { identical(self, old self) }
  claim if succeeds {
    match result {
      :new(id, _) => (old self).get(key) is none and @has_gained(old self, id, key, value)
      :redundant(id) => (old self).get(key) is some(implied)
        and implied.value == value
        and @has_gained(old self, id, key, value)
      :contradictory(conflict) => identical(self, old self)
        and @get(key) == conflict
        and conflict.value != value
        and @combines_to(conflict.sources, key, conflict.value)
    }
  }

  // Exactly the bits that have just become known are announced.
  claim if succeeds {
    every bit: Size {
      (result is :new(_, known) and lists_bit(known, bit))
        == (@knows_bit(bit) and not (old self).knows_bit(bit))
    }
  }

  claim if succeeds and result is :new(_, known) { @are_right(known) }

  // A new entry joins the independent ones, and nothing else changes them.
  claim if succeeds {
    every id: Id {
      @is_independent(id)
        == ((old self).is_independent(id) or (result is :new(added, _) and id == added))
    }
  }

  if value.size != @value_size {
    fail WrongValueSize { expected: @value_size, actual: value.size }
  }

  rest = @echelon.reduce(key)
  if @echelon.choose_pivot(rest) is some(pivot) {
    (id, solved) = @add_to_basis(Entry { key, value }, rest, pivot)
    return :new(id, @known(solved))
  }

  implied = @answer(rest.slots)
  if implied.value != value { return :contradictory(implied) }
  :redundant(@add_spare(Entry { key, value }, rest.slots))
}

// Returns the entry's id, and the bits that it solves.
fn XorMap.add_to_basis(
  edit self,
  take entry: Entry,
  take rest: Row,
  pivot: Size,
) -> (Id, List<Size>) {
  proved require entry.value.size == @value_size
  proved require rest.is_rest_of(entry.key, @echelon.held) and rest.bits.has(pivot)
  proved require every bit, _ in @echelon.rows { not rest.bits.has(bit) }
  proved require echelon.is_near_top(pivot, rest.bits)
  claim @has_gained(old self, result.0, old entry.key, old entry.value)
  claim @entries.size == old @entries.size + 1
  claim every bit: Size {
    result.1.has(bit) == (@knows_bit(bit) and not (old self).knows_bit(bit))
  }

  claim are_distinct(result.1)
  claim every id: Id {
    @is_independent(id) == (id == result.0 or (old self).is_independent(id))
  }

  id = next_id(edit @stored_count)
  slot = occupy_slot(edit @basis, id)
  solved = @echelon.add(slot, rest, pivot, proof_only(entry))
  @extents[id] = Extent.of(entry.key)
  @entries[id] = entry
  prove every spare, slots in @spares { is_sum_of(@entries[spare], slots, @echelon.held) } by {
    other_slot_keeps_spare(@entries[spare], slots, old @echelon.held, @echelon.held, slot)
  }

  (id, solved)
}

fn XorMap.add_spare(edit self, take entry: Entry, take slots: FlooredSet) -> Id {
  proved require entry.value.size == @value_size and is_sum_of(entry, slots, @echelon.held)
  claim @has_gained(old self, result, old entry.key, old entry.value)
  claim @entries.size == old @entries.size + 1

  id = next_id(edit @stored_count)
  @spares[id] = slots
  @extents[id] = Extent.of(entry.key)
  @entries[id] = entry
  id
}

fn next_id(edit stored_count: Size) -> Id {
  id = Id(stored_count)
  stored_count = Size.of(stored_count + 1) else ids_have_run_out(stored_count)
  id
}

// This is the only panic that the map is allowed, and only once it has stored this many entries.
fn ids_have_run_out(stored_count: Size) -> never {
  proved require stored_count == 1 << 56

  panic("the map has given out all of its ids")
}

// Gives an entry another value, unless that contradicts the other entries. It keeps its id and key.
pub fn XorMap.correct(edit self, id: Id, value: [u8]) -> Correction fails WrongValueSize {
  claim never panics
  claim terminates
  claim fails == (value.size != old @value_size)
  claim if fails { identical(self, old self) }
  claim if succeeds {
    match result {
      :corrected(old_value, _) => (old self).entry(id) is some(was)
        and was.value == old_value
        and @has_corrected(old self, id, value)
        and (value == old_value or not (old self).follows_from_others(id))
      :missing => identical(self, old self) and @entry(id) is none
      :contradictory(conflict) => identical(self, old self)
        and @entry(id) is some(kept)
        and @combines_to(conflict.sources, kept.key, conflict.value)
        and is_ascending(conflict.sources)
        and not conflict.sources.has(id)
        and conflict.value != value
    }
  }

  claim if succeeds and (old self).entry(id)?.value == value {
    result is :corrected(_, changed) and changed.size == 0 and identical(self, old self)
  }

  // Exactly the known bits whose values have changed are listed, with their new values.
  claim if succeeds and result is :corrected(_, changed) {
    @are_right(changed) and @lists_changes(old self, changed)
  }

  if value.size != @value_size {
    fail WrongValueSize { expected: @value_size, actual: value.size }
  }

  entry = @entries.get(id) else return :missing
  if entry.value == value { return :corrected(value, []) }
  if @spares.get(id) is some(slots) {
    conflict = @answer(slots)
    proof own_value_is_implied(self, id, conflict)
    return :contradictory(conflict)
  }

  slot = @basis.find(id) else panic("an entry that isn't a spare has a slot")
  if newest_spare_using(@spares, slot) is some(heir) {
    conflict = @answer_through(heir, slot)
    proof own_value_is_implied(self, id, conflict)
    return :contradictory(conflict)
  }

  proof unused_slot_is_alone(self, id, slot)
  old_value = @replace_value(id, slot, value)
  changed = @known(@echelon.solved_bits_citing(slot))
  proof citing_bits_change(self, old self, id, slot, value, changed)
  :corrected(old_value, changed)
}

// Returns what a spare that uses the slot, and its other slots, give for the slot's own key.
fn XorMap.answer_through(self, spare: Id, slot: Size) -> Answer {
  proved require @spares.has(spare) and @spares[spare].has(slot) and slot < @basis.size
  claim @basis[slot] is some(id)
    and @combines_to(result.sources, @entries[id].key, result.value)
    and not result.sources.has(id)
  claim is_ascending(result.sources)

  var others = copy @spares[spare]
  others.remove(slot)
  proof heir_can_replace(@entries[spare], @spares[spare], others, @echelon.held, slot)
  var sources = @answer(others).sources
  proof joined_ids_combine(@entries, sources, [spare])
  proof all_ascend(sources)
  sources.push(spare)
  proof distinct_ids_ascend(sources)
  sources.sort()
  Answer { value: combine_values(@entries, sources, @value_size), sources }
}

// Returns the old value. Elimination only involves keys, so none of it has to be done again.
fn XorMap.replace_value(edit self, id: Id, slot: Size, value: [u8]) -> List<u8> {
  proved require slot < @basis.size and @basis[slot] == id and value.size == @value_size
  proved require every _, slots in @spares { not slots.has(slot) }
  claim result == (old @entries)[id].value and @has_corrected(old self, id, value)
  claim identical(@basis, old @basis) and identical(@echelon.rows, old @echelon.rows)

  old_value = replace(edit @entries[id].value, value)
  @echelon.revalue(slot, proof_only(@entries[id]))
  prove every spare, slots in @spares { is_sum_of(@entries[spare], slots, @echelon.held) } by {
    other_slot_keeps_spare(@entries[spare], slots, old @echelon.held, @echelon.held, slot)
  }

  old_value
}

// Takes an entry out and returns it, or returns none if it isn't in the map. Whatever follows from
// the other entries is still found.
pub fn XorMap.remove(edit self, id: Id) -> Entry? {
  claim never panics
  claim terminates
  claim identical(result, (old @entries).get(id)) and @entry(id) is none
  claim @keeps_all_but(old self, id) and @stored_count == old @stored_count
  claim if result is none { identical(self, old self) }
  claim if result is not none { @entries.size == old @entries.size - 1 }
  claim @echelon.rows.size <= old @echelon.rows.size

  // The other independent entries stay so, and only the heir joins them, if there is one.
  claim every other: Id {
    @is_independent(other)
      == (other != id and ((old self).is_independent(other) or (old self).is_heir(other, id)))
  }

  proof stands_in_by_slot(self, id)
  entry = try @entries.swap_remove(id)
  @extents.swap_remove(id)
  @replacement_keys.remove(id)
  if @spares.swap_remove(id) is not none { return entry }

  slot = @basis.find(id) else panic("an entry that isn't a spare has a slot")
  if take_heir(edit @spares, slot) is some((heir, others)) {
    proof heir_can_replace(@entries[heir], (old @spares)[heir], others, @echelon.held, slot)
    @basis[slot] = heir
    @echelon.substitute(slot, others, proof_only(@entries[heir]))
    prove every spare, slots in @spares { is_sum_of(@entries[spare], slots, @echelon.held) } by {
      sums.replacing_keeps_sum(
        old @echelon.held,
        slot,
        others,
        @entries[heir],
        (old @spares)[spare],
        slots,
      )
    }
  } else {
    @basis[slot] = none
    @echelon.drop_slot(slot)
    prove every spare, slots in @spares { is_sum_of(@entries[spare], slots, @echelon.held) } by {
      other_slot_keeps_spare(@entries[spare], slots, old @echelon.held, @echelon.held, slot)
    }
  }

  entry
}

// Takes out a spare that uses the slot, to be its next entry, and returns it with its other slots.
// The slot's old entry is the exclusive-or of all those, so the spares that used it now use them.
fn take_heir(edit spares: Map<Id, FlooredSet>, slot: Size) -> (Id, FlooredSet)? {
  claim match result {
    none => identical(spares, old spares) and every _, slots in spares { not slots.has(slot) }
    some((heir, others)) => is_newest_using(old spares, slot, heir)
      and is_split((old spares)[heir], slot, others)
      and spares.size == old spares.size - 1
      and (every id: Id { spares.has(id) == (id != heir and (old spares).has(id)) })
      and every id, slots in spares { sums.is_recited(slots, (old spares)[id], slot, others) }
  }

  heir = try newest_spare_using(spares, slot)
  var others = spares.swap_remove(heir) else panic("the heir is a spare")
  others.remove(slot)
  for _, edit slots in spares { echelon.recite(edit slots, slot, others) }
  (heir, others)
}

// Any spare that uses the slot could take it. The newest suits callers who remove their oldest
// entries, since it puts off the next of these searches for longest.
fn newest_spare_using(spares: Map<Id, FlooredSet>, slot: Size) -> Id? {
  claim if result is some(id) { is_newest_using(spares, slot, id) }
  claim if result is none {
    every _, slots in spares { not slots.has(slot) }
  }

  spares.filter_map((id, slots) => if slots.has(slot) { id } else { none }).max()
}

// Forgets these bits and nothing else, so that their positions can be used again. The entries that
// have any of them are replaced by combinations of those entries that have none.
pub fn XorMap.retire(edit self, bits: Bits) -> Retirement {
  claim never panics except [ids_have_run_out]
  claim terminates
  claim every bit: Size {
    lists_bit(result.known, bit) == (bits.has(bit) and (old self).knows_bit(bit))
  }

  claim (old self).are_right(result.known)
  claim (old self).are_leaving(bits, result.removed)
  claim (old self).are_all_recipes(
    bits,
    result.removed,
    result.replacements.map(each => each.sources),
  )
  claim @has_replaced(old self, result.removed, result.replacements)
  claim @entries.size <= old @entries.size
  claim if result.removed.size == 0 { identical(self, old self) and result.replacements.size == 0 }

  known = @known(@echelon.solved_bits_among(bits))
  removed = @ids_having(bits)
  taken = @remove_all(removed)
  replacements = @add_replacements(bits, removed, taken, proof_only(old self))
  Retirement { known, removed, replacements }
}

// With more bits than this, reading every key costs about as much as removing their entries.
const few_bits = 64

// Returns the entries that have any of these bits, oldest first.
fn XorMap.ids_having(self, bits: Bits) -> List<Id> {
  claim @are_leaving(bits, result)

  ids = if bits.count() <= few_bits {
    @ids_having_few(bits.list())
  } else {
    @entries.filter_map((id, entry) => if entry.key.has_any(bits) { id } else { none })
  }

  proof distinct_ids_ascend(ids)
  ids.sorted()
}

// `has_any` reads a whole key, which in a large window takes far longer than testing a few bits.
fn XorMap.ids_having_few(self, bits: [Size]) -> List<Id> {
  claim every id: Id {
    result.has(id) == (@entries.get(id) is some(entry) and any bit in bits { entry.key.has(bit) })
  }

  claim every i in 0..result.size {
    every j in 0..i { result[j] != result[i] }
  }

  var ids = List<Id>()
  for id, extent in @extents {
    invariant every each: Id {
      ids.has(each)
        == (not _rest.has(each)
          and @entries.get(each) is some(entry)
          and any bit in bits { entry.key.has(bit) })
    }

    invariant every i in 0..ids.size {
      every j in 0..i { ids[j] != ids[i] }
    }

    prove every bit in bits {
      if @entries[id].key.has(bit) { extent.covers(bit) }
    }

    if not bits.any(bit => extent.covers(bit)) { continue }
    key = @entries[id].key
    if bits.any(bit => key.has(bit)) { ids.push(id) }
  }

  ids
}

// Returns the entries that it took out.
internal fn XorMap.remove_all(edit self, ids: [Id]) -> Map<Id, Entry> {
  claim @has_replaced(old self, ids, []) and (old self).has_entries_of(result, ids)
  claim if is_ascending(ids) and (every id in ids { (old @entries).has(id) }) {
    @entries.size == old @entries.size - ids.size
  }

  claim if ids.size == 0 { identical(self, old self) }
  claim @rank() <= (old self).rank()

  var taken = Map<Id, Entry>()
  for at, id in ids {
    invariant @has_replaced(old self, ids[..at], []) and (old self).has_entries_of(taken, ids[..at])
    invariant if is_ascending(ids) and (every each in ids { (old @entries).has(each) }) {
      @entries.size == old @entries.size - at
    }

    invariant every each, _ in taken { ids[..at].has(each) }

    prove if not @entries.has(id) { ids[..at].has(id) or not (old @entries).has(id) }
    taken[id] = @remove(id) else continue
  }

  taken
}

// Stores the replacements for the entries that have left, which are in `taken`.
fn XorMap.add_replacements(
  edit self,
  bits: Bits,
  leaving: [Id],
  taken: Map<Id, Entry>,
  before: ProofOnly<XorMap>,
) -> List<Replacement> {
  proved require before.are_leaving(bits, leaving) and before.has_entries_of(taken, leaving)
  proved require @has_replaced(before, leaving, [])
  claim @has_replaced(before, leaving, result)
  claim before.are_all_recipes(bits, leaving, result.map(each => each.sources))
  claim @entries.size == old @entries.size + result.size and result.size <= leaving.size
  claim if result.size == 0 { identical(self, old self) }

  var parts = XorMap.new(0), replacements = List<Replacement>()
  for at in 0..leaving.size {
    // `parts` has the retired bits of each entry that's older than this one.
    invariant parts.has_parts(before, bits, leaving[..at])

    // Every entry so far follows from the earlier map, so the next one can't contradict them.
    invariant @has_replaced(before, leaving, replacements)
    invariant before.are_all_recipes(bits, leaving[..at], replacements.map(each => each.sources))
    invariant @entries.size == old @entries.size + replacements.size and replacements.size <= at
    invariant if replacements.size == 0 { identical(self, old self) }

    sources = next_recipe(edit parts, bits, leaving, at, taken, before) else continue

    spec recipes = replacements.map(each => each.sources)
    spec recipe = sources
    proof recipes_come_before(before, bits, leaving, at, recipes)
    id = @add_replacement(
      sources,
      taken,
      before,
      proof_only(bits),
      proof_only(leaving),
      proof_only(replacements),
    ) else continue
    proof kept_recipe_joins(before, bits, leaving, at, recipes, sources)
    replacements.push(Replacement { id, sources })
    prove replacements.map(each => each.sources) == recipes + [recipe]
  }

  replacements
}

// Returns the cancellers that have this leaving entry's retired bits, followed by the entry, or
// none if it's a canceller itself. Entry n of `parts` is just the retired bits of `leaving[n]`, so
// that map's independent entries are the cancellers, and its answers cite only those.
fn next_recipe(
  edit parts: XorMap,
  bits: Bits,
  leaving: [Id],
  at: Size,
  taken: Map<Id, Entry>,
  before: ProofOnly<XorMap>,
) -> List<Id>? {
  proved require before.are_leaving(bits, leaving) and at < leaving.size
  proved require before.has_entries_of(taken, leaving)
  proved require parts.has_parts(before, bits, leaving[..at])
  claim never panics except [ids_have_run_out]
  claim terminates
  claim parts.has_parts(before, bits, leaving[..at + 1])
  claim match result {
    none => before.is_canceller(bits, leaving[at])
    some(recipe) => before.is_recipe(bits, recipe) and recipe.last() == leaving[at]
  }

  var part = copy taken[leaving[at]].key
  part.retain_all(bits)
  older = parts.get(part)
  proof if older is some(answer) {
    answer_gives_recipe(before, parts, bits, leaving, at, part, answer.sources)
  } else {
    no_answer_makes_canceller(before, parts, bits, leaving, at, part)
  }

  _ = parts.add_quietly(Entry { key: part, value: [] })
  numbers = (try older).sources
  var sources = numbers.map(number => leaving[Int(number)])
  sources.push(leaving[at])
  sources
}

// Stores the exclusive-or of these sources, or returns none if the map's replacements combine to
// its key, as they always do to a key with no bits.
fn XorMap.add_replacement(
  edit self,
  sources: [Id],
  taken: Map<Id, Entry>,
  before: ProofOnly<XorMap>,
  bits: ProofOnly<Bits>,
  leaving: ProofOnly<List<Id>>,
  earlier: ProofOnly<List<Replacement>>,
) -> Id? {
  spec recipes = earlier.map(each => each.sources)

  proved require before.are_leaving(bits, leaving) and @has_replaced(before, leaving, earlier)
  proved require before.has_entries_of(taken, sources) and before.is_recipe(bits, sources)
  proved require every each in recipes { newest(each) < newest(sources) }
  claim never panics except [ids_have_run_out]
  claim terminates
  claim (result is none) == before.is_surplus(bits, recipes, sources)
  claim if result is some(id) {
    @has_replaced(before, leaving, earlier + [Replacement { id, sources }])
      and @entries.size == old @entries.size + 1
  } else {
    identical(self, old self)
  }

  proof taken_entries_combine(before, taken, sources)
  key = combine_keys(taken, sources)
  proof span_shows_surplus(self, before, bits, leaving, earlier, sources, key)
  if @replacement_keys.combine_to(key) { return none }

  entry = Entry { key, value: combine_values(taken, sources, @value_size) }
  proof mix_agrees(self, before, leaving, earlier, sources, entry)
  id = @add_quietly(entry)
  @replacement_keys.add(id, @entries[id].key)
  id
}

// Stores an entry that can't be contradictory. `insert` would also look up each bit that this makes
// known again, which in a stream can be the whole window for every packet.
fn XorMap.add_quietly(edit self, take entry: Entry) -> Id {
  proved require @agrees_with(entry)
  claim @has_gained(old self, result, old entry.key, old entry.value)
  claim @entries.size == old @entries.size + 1
  claim identical(@replacement_keys, old @replacement_keys)
  claim every id: Id {
    @is_independent(id)
      == ((old self).is_independent(id) or (id == result and (old self).get(old entry.key) is none))
  }

  rest = @echelon.reduce(entry.key)
  proof agreeing_entry_is_sum(self, entry, rest)
  pivot = @echelon.choose_pivot(rest) else return @add_spare(entry, rest.slots)
  @add_to_basis(entry, rest, pivot).0
}

internal fn occupy_slot(edit basis: List<Id?>, id: Id) -> Size {
  if basis.find(none) is some(slot) {
    basis[slot] = id
    return slot
  }

  basis.push(id)
  basis.size - 1
}

fn XorMap.answer(self, slots: FlooredSet) -> Answer {
  proved require are_occupied(@echelon.held, slots)
  claim result.value.size == @value_size and every id in result.sources { @entries.has(id) }
  claim every place: Place {
    combined_bit(@entries, result.sources, place) == sum(@echelon.held, members(slots), place)
  }

  claim values_combine_to(@entries, result.sources, result.value)
  claim is_ascending(result.sources) and @are_independent(result.sources)
  claim every id in result.sources { @basis.find(id) is some(slot) and slots.has(slot) }

  cited = slots.list()
  var sources = cited.map(slot => @basis[slot] else panic("a cited slot is occupied"))
  proof ids_combine_as_slots(@entries, @echelon.held, members(slots), cited, sources)
  sources.sort()
  Answer { value: combine_values(@entries, sources, @value_size), sources }
}

fn XorMap.known(self, solved: [Size]) -> List<KnownBit> {
  proved require are_distinct(solved) and every bit in solved { @knows_bit(bit) }
  claim every bit: Size { lists_bit(result, bit) == solved.has(bit) }
  claim @are_right(result)

  solved.sorted().map(bit => KnownBit { bit, value: @bit_value(bit) })
}

fn XorMap.bit_value(self, bit: Size) -> List<u8> {
  proved require @knows_bit(bit)
  claim @implies_bit(bit, result)

  answer = @answer(@echelon.rows[bit].slots)
  prove @gives_bit(answer.sources, bit, answer.value)
  answer.value
}

fn combine_keys(entries: Map<Id, Entry>, ids: [Id]) -> Bits {
  proved require every id in ids { entries.has(id) }
  claim keys_combine_to(entries, ids, result)

  var key = Bits.new()
  for done, id in ids {
    invariant keys_combine_to(entries, ids[..done], key)

    key.toggle_all(entries[id].key)
  }

  // A new set keeps no room for the far bits that have canceled.
  Bits.of(key.list())
}

fn combine_values(entries: Map<Id, Entry>, ids: [Id], size: Size) -> List<u8> {
  proved require every id in ids { entries.has(id) and entries[id].value.size == size }
  claim result.size == size and values_combine_to(entries, ids, result)

  var value = List.filled(size, u8(0))
  for done, id in ids {
    spec before = value
    xor_bytes(edit value, entries[id].value)
    proof one_more_value(entries, ids[..done + 1], before, value)
  }

  value
}

simd fn xor_bytes(edit target: [u8], other: [u8]) {
  require other.size == target.size
  claim every at, byte in target { byte == (old target)[at] ^ other[at] }

  for at in 0..target.size { target[at] ^= other[at] }
}

// The claims above are written in terms of these definitions, which are never compiled.

// One bit of an entry: a position in its key, or a byte of its value and a bit of that byte.
pub type Place = key_bit(Int) | value_bit(Int, BitInByte)
pub type BitInByte = Int where 0 <= it < 8

pub spec fn has_bit(key: Bits, value: [u8], place: Place) -> Bool {
  match place {
    :key_bit(bit) => key.has(bit)
    :value_bit(at, bit) => value_has(value, at, bit)
  }
}

pub spec fn value_has(value: [u8], at: Int, bit: BitInByte) -> Bool {
  0 <= at < value.size and ((value[at] >> bit) & 1) == 1
}

// A bit is set in the exclusive-or of some entries if an odd number of them have it.
pub spec fn combined_bit(entries: Map<Id, Entry>, ids: [Id], place: Place) -> Bool {
  ids.count(id => entries.get(id) is some(entry) and has_bit(entry.key, entry.value, place)) % 2
    == 1
}

internal spec fn keys_combine_to(entries: Map<Id, Entry>, ids: [Id], key: Bits) -> Bool {
  every bit: Int { key.has(bit) == combined_bit(entries, ids, :key_bit(bit)) }
}

spec fn values_combine_to(entries: Map<Id, Entry>, ids: [Id], value: [u8]) -> Bool {
  every at: Int {
    every bit: BitInByte {
      value_has(value, at, bit) == combined_bit(entries, ids, :value_bit(at, bit))
    }
  }
}

pub spec fn is_ascending(ids: [Id]) -> Bool {
  every at in 1..ids.size { ids[at - 1] < ids[at] }
}

// These entries are all in the map, and their keys combine to this one.
pub spec fn XorMap.gives_key(self, ids: [Id], key: Bits) -> Bool {
  (every id in ids { @entries.has(id) }) and keys_combine_to(@entries, ids, key)
}

// The same, and their values combine to this one.
pub spec fn XorMap.combines_to(self, ids: [Id], key: Bits, value: [u8]) -> Bool {
  @gives_key(ids, key) and value.size == @value_size and values_combine_to(@entries, ids, value)
}

// The map has the entries that it had before, and this one under the next id, as an inserted one.
pub spec fn XorMap.has_gained(self, before: XorMap, id: Id, key: Bits, value: [u8]) -> Bool {
  Int(id) == before.stored_count
    and @stored_count == before.stored_count + 1
    and not before.entries.has(id)
    and not @is_replacement(id)
    and @entries.get(id) is some(entry)
    and identical(entry.key, key)
    and entry.value == value
    and @keeps_all_but(before, id)
}

pub spec fn XorMap.keeps_all_but(self, before: XorMap, id: Id) -> Bool {
  @value_size == before.value_size and every other: Id { other == id or @keeps(before, other) }
}

pub spec fn XorMap.keeps(self, before: XorMap, id: Id) -> Bool {
  identical(@entries.get(id), before.entries.get(id))
    and @is_replacement(id) == before.is_replacement(id)
}

// The entry is in the map, and was stored by retiring.
pub spec fn XorMap.is_replacement(self, id: Id) -> Bool { @replacement_keys.keys.has(id) }

// This entry has the value, and the key that it had. No other entry, nor the next id, has changed,
// and the same entries are independent, and replacements.
pub spec fn XorMap.has_corrected(self, before: XorMap, id: Id, value: [u8]) -> Bool {
  before.entries.get(id) is some(was)
    and @entries.get(id) is some(entry)
    and identical(entry.key, was.key)
    and entry.value == value
    and @keeps_all_but(before, id)
    and @is_replacement(id) == before.is_replacement(id)
    and @stored_count == before.stored_count
    and every each: Id { @is_independent(each) == before.is_independent(each) }
}

// Some other entries combine to this one's key.
pub spec fn XorMap.follows_from_others(self, id: Id) -> Bool {
  opaque
  @entries.get(id) is some(entry)
    and any others: Chosen { @gives_key(others.ids, entry.key) and not others.ids.has(id) }
}

// A bit that was known is listed just if the entries that gave its value no longer give that.
pub spec fn XorMap.lists_changes(self, before: XorMap, changed: [KnownBit]) -> Bool {
  every bit: Size {
    every ids: [Id] {
      every value: [u8] {
        if before.gives_bit(ids, bit, value) {
          lists_bit(changed, bit) == not @gives_bit(ids, bit, value)
        }
      }
    }
  }
}

// Whether the entry is in the independent set, as opposed to being redundant or absent. That the
// set deserves its name is a law in proved.stet.
pub spec fn XorMap.is_independent(self, id: Id) -> Bool { @basis.has(id) }

pub spec fn XorMap.are_independent(self, ids: [Id]) -> Bool {
  every id in ids { @is_independent(id) }
}

// The spare is a redundant entry whose key the independent ones can't give without this one.
pub spec fn XorMap.can_stand_in(self, spare: Id, id: Id) -> Bool {
  opaque
  @entries.get(spare) is some(entry) and not @is_independent(spare) and every ids: [Id] {
    if @are_independent(ids) and @gives_key(ids, entry.key) { ids.has(id) }
  }
}

// An entry's heir is the newest of those that can stand in for it.
pub spec fn XorMap.is_heir(self, heir: Id, id: Id) -> Bool {
  @can_stand_in(heir, id) and every other: Id {
    if @can_stand_in(other, id) { other <= heir }
  }
}

pub spec fn is_only(key: Bits, bit: Size) -> Bool {
  every each: Int { key.has(each) == (each == bit) }
}

// By the last claim of `get`, this is true exactly when the key with only this bit has an answer.
pub spec fn XorMap.knows_bit(self, bit: Size) -> Bool { echelon.solves(@echelon.rows, bit) }

pub spec fn lists_bit(known: [KnownBit], bit: Size) -> Bool {
  any each in known { each.bit == bit }
}

// Each bit is listed once, in ascending order, with a value that the entries imply.
pub spec fn XorMap.are_right(self, known: [KnownBit]) -> Bool {
  (every at in 1..known.size { known[at - 1].bit < known[at].bit })
    and every each in known { @implies_bit(each.bit, each.value) }
}

pub spec fn XorMap.implies_bit(self, bit: Size, value: [u8]) -> Bool {
  any ids: [Id] { @gives_bit(ids, bit, value) }
}

// These entries are all in the map, and combine to just this bit and this value.
pub spec fn XorMap.gives_bit(self, ids: [Id], bit: Size, value: [u8]) -> Bool {
  (every id in ids { @entries.has(id) })
    and (every each: Int { combined_bit(@entries, ids, :key_bit(each)) == (each == bit) })
    and value.size == @value_size
    and values_combine_to(@entries, ids, value)
}

// The entry is in the map, and its key has one of these bits.
pub spec fn XorMap.leaves(self, bits: Bits, id: Id) -> Bool {
  @entries.get(id) is some(entry) and any bit: Int { bits.has(bit) and entry.key.has(bit) }
}

pub spec fn XorMap.are_leaving(self, bits: Bits, ids: [Id]) -> Bool {
  is_ascending(ids) and every id: Id { ids.has(id) == @leaves(bits, id) }
}

// The exclusive-or of these entries has none of these bits.
pub spec fn XorMap.cancels(self, bits: Bits, ids: [Id]) -> Bool {
  every bit: Int {
    not (bits.has(bit) and combined_bit(@entries, ids, :key_bit(bit)))
  }
}

// An `any` or an `every` over this covers lists of any length, which one over `[Id]` doesn't.
pub spec data Chosen { ids: List<Id> }

// The entry leaves, and no combination of older ones that leave has the same retired bits.
pub spec fn XorMap.is_canceller(self, bits: Bits, id: Id) -> Bool {
  opaque
  @leaves(bits, id) and every older: Chosen {
    if every each in older.ids { each < id and @leaves(bits, each) } {
      not @cancels(bits, older.ids + [id])
    }
  }
}

// The last of these is a leaving entry, and the rest are older cancellers that have its retired
// bits.
pub spec fn XorMap.is_recipe(self, bits: Bits, ids: [Id]) -> Bool {
  ids.size > 0
    and is_ascending(ids)
    and (every id in ids { @leaves(bits, id) })
    and (every at in 0..ids.size - 1 { @is_canceller(bits, ids[at]) })
    and @cancels(bits, ids)
}

// Like `Chosen`, for any number of recipes.
pub spec data ChosenRecipes { recipes: List<List<Id>> }

// A bit is in the exclusive-or of some recipes' replacements if an odd number of them have it.
pub spec fn XorMap.mixed_bit(self, recipes: [List<Id>], bit: Int) -> Bool {
  recipes.count(ids => combined_bit(@entries, ids, :key_bit(bit))) % 2 == 1
}

// The recipe is one of these that comes before `ids`, or is just a replacement that stays.
pub spec fn XorMap.counts_against(
  self,
  bits: Bits,
  recipes: [List<Id>],
  ids: [Id],
  recipe: List<Id>,
) -> Bool {
  (recipes.has(recipe) and newest(recipe) < newest(ids))
    or (recipe.size == 1 and @is_replacement(recipe[0]) and not @leaves(bits, recipe[0]))
}

// The chosen recipes all count against this one, and combine to the same key as it does.
pub spec fn XorMap.stand_for(
  self,
  bits: Bits,
  chosen: ChosenRecipes,
  recipes: [List<Id>],
  ids: [Id],
) -> Bool {
  (every each in chosen.recipes { @counts_against(bits, recipes, ids, each) }) and every bit: Int {
    @mixed_bit(chosen.recipes, bit) == combined_bit(@entries, ids, :key_bit(bit))
  }
}

// Other replacements combine to this recipe's key. If that has no bits, it takes none of them.
pub spec fn XorMap.is_surplus(self, bits: Bits, recipes: [List<Id>], ids: [Id]) -> Bool {
  opaque
  any chosen: ChosenRecipes { @stand_for(bits, chosen, recipes, ids) }
}

pub spec fn XorMap.is_dropped(self, bits: Bits, recipes: [List<Id>], id: Id) -> Bool {
  any ids: [Id] {
    @is_recipe(bits, ids) and ids.last() == id and @is_surplus(bits, recipes, ids)
  }
}

// There's a recipe for each of these entries that isn't a canceller or dropped, in the same order.
pub spec fn XorMap.are_all_recipes(self, bits: Bits, leaving: [Id], recipes: [List<Id>]) -> Bool {
  (every ids in recipes {
    @is_recipe(bits, ids) and not @is_surplus(bits, recipes, ids) and leaving.has(newest(ids))
  })
    and (every at in 1..recipes.size { newest(recipes[at - 1]) < newest(recipes[at]) })
    and every id in leaving {
      @is_canceller(bits, id)
        or @is_dropped(bits, recipes, id)
        or any ids in recipes { newest(ids) == id }
    }
}

pub spec fn newest(recipe: [Id]) -> Id { recipe.last() else Id(-1) }

// The map has lost just the removed entries, and gained just the replacements, under the next ids.
// Each of those is the exclusive-or of its sources.
pub spec fn XorMap.has_replaced(
  self,
  before: XorMap,
  removed: [Id],
  replacements: [Replacement],
) -> Bool {
  @value_size == before.value_size
    and @stored_count == before.stored_count + replacements.size
    and (every id: Id {
      if Int(id) < before.stored_count {
        if removed.has(id) { not @entries.has(id) } else { @keeps(before, id) }
      }
    })
    and every at, each in replacements {
      Int(each.id) == before.stored_count + at
        and @is_replacement(each.id)
        and @entries.get(each.id) is some(entry)
        and before.combines_to(each.sources, entry.key, entry.value)
    }
}
