// Compares the map with a plain model where there are too many entries to list every combination,
// and where both a key and a set of slots take several words. The model keeps nothing but its
// entries, and eliminates them afresh after each step.
import random
import xormap { Answer, Bits, Id, KnownBit, Replacement, Retirement, XorMap }

const width = 160

// A set of numbers below `width`. The model doesn't compute with the map's `Bits`.
type Mask = [u64; 3]

const nothing: Mask = [0, 0, 0]

fn only(bit: Size) -> Mask {
  var mask = nothing
  mask[bit / 64] = u64(1) << (bit % 64)
  mask
}

fn has(mask: Mask, bit: Size) -> Bool { ((mask[bit / 64] >> (bit % 64)) & 1) == 1 }

fn xor(a: Mask, b: Mask) -> Mask { [a[0] ^ b[0], a[1] ^ b[1], a[2] ^ b[2]] }

fn common(a: Mask, b: Mask) -> Mask { [a[0] & b[0], a[1] & b[1], a[2] & b[2]] }

// A fact is independent if it was new when it was inserted, or has since stood in for another.
data Fact { id: Id, key: Mask, value: u64, is_independent: Bool, is_replacement: Bool }

// What a solver's facts at these positions combine to.
data Mix { key: Mask, value: u64, positions: Mask }

// Some facts, and a mix for each that has none of the earlier mixes' leading bits.
type Solver { ids: List<Id> = [], mixes: List<(Size, Mix)> = [] }

// No combination of the facts may cancel out. That's so of the independent ones, of the
// replacements, and of a retirement's cancellers.
fn Solver.of(facts: [Fact]) -> Solver {
  var solver = Solver {}
  for fact in facts {
    rest = solver.cancel(Mix { key: fact.key, value: fact.value, positions: only(solver.ids.size) })
    var leading = 0
    while not has(rest.key, leading) { leading += 1 }
    solver.mixes.push((leading, rest))
    solver.ids.push(fact.id)
  }

  solver
}

fn Solver.cancel(self, start: Mix) -> Mix {
  var rest = start
  for (leading, mix) in @mixes {
    if has(rest.key, leading) {
      rest.key = xor(rest.key, mix.key)
      rest.value ^= mix.value
      rest.positions = xor(rest.positions, mix.positions)
    }
  }

  rest
}

fn Solver.get(self, key: Mask) -> Answer? {
  rest = @cancel(Mix { key, value: 0, positions: nothing })
  if rest.key != nothing { return none }

  var sources = List<Id>()
  for position, id in @ids {
    if has(rest.positions, position) { sources.push(id) }
  }

  Answer { value: rest.value.le_bytes(), sources }
}

fn Solver.known_bits(self) -> List<KnownBit> {
  var known = List<KnownBit>()
  for bit in 0..width {
    if @get(only(bit)) is some(answer) { known.push(KnownBit { bit, value: answer.value }) }
  }

  known
}

type Pair {
  map: XorMap = XorMap.new(8),
  facts: List<Fact> = [],
  solver: Solver = Solver {},
  stored: Int = 0,
}

fn Pair.solve(edit self) {
  @solver = Solver.of(@facts.filter(fact => fact.is_independent))
}

fn Pair.insert(edit self, key: Mask, value: u64) {
  implied = @solver.get(key)
  insertion = @map.insert(Bits.of_words(key), value.le_bytes())
  if implied is some(answer) and answer.value != value.le_bytes() {
    expect insertion == :contradictory(answer)
    return
  }

  if implied is none {
    before = @solver.known_bits().map(each => each.bit)
    id = @add_fact(key, value, is_replacement: false)
    expect insertion == :new(id, @solver.known_bits().filter(each => not before.has(each.bit)))
  } else {
    expect insertion == :redundant(@add_fact(key, value, is_replacement: false))
  }
}

fn Pair.add_fact(edit self, key: Mask, value: u64, is_replacement: Bool) -> Id {
  id = Id(@stored)
  @stored += 1
  is_independent = @solver.get(key) is none
  @facts.push(Fact { id, key, value, is_independent, is_replacement })
  if is_independent { @solve() }
  id
}

// Returns whether the correction was made.
fn Pair.correct(edit self, at: Size, value: u64) -> Bool {
  fact = @facts[at]
  correction = @map.correct(fact.id, value.le_bytes())
  var without = copy self
  without.remove_fact(fact.id)
  if without.solver.get(fact.key) is some(answer) and answer.value != value.le_bytes() {
    expect correction == :contradictory(answer)
    return false
  }

  before = @solver.known_bits()
  @facts[at].value = value
  @solve()
  changed = @solver.known_bits().filter(each => not before.has(each))
  expect correction == :corrected(fact.value.le_bytes(), changed)
  true
}

fn Pair.remove(edit self, at: Size) {
  fact = @facts[at]
  expect @map.remove(fact.id) is some(entry) and entry.value == fact.value.le_bytes()
  @remove_fact(fact.id)
}

fn Pair.remove_fact(edit self, id: Id) {
  @facts.retain(each => each.id != id)

  // The newest fact that no longer follows from the independent ones stands in.
  @solve()
  if @facts.find_last_where(each => @solver.get(each.key) is none) is some(heir) {
    @facts[heir].is_independent = true
    @solve()
  }
}

fn Pair.retire(edit self, retired: Mask) {
  known = @solver.known_bits().filter(each => has(retired, each.bit))
  leaving = @facts.filter(fact => common(fact.key, retired) != nothing)
  for fact in leaving { @remove_fact(fact.id) }

  // These have just their retired bits.
  var cancellers = List<Fact>()
  var replacements = List<Replacement>()
  for fact in leaving {
    part = common(fact.key, retired)
    older = Solver.of(cancellers).get(part) else {
      cancellers.push(Fact { ..fact, key: part })
      continue
    }

    sources = older.sources + [fact.id]
    var key = nothing, value = u64(0)
    for source in leaving.filter(each => sources.has(each.id)) {
      key = xor(key, source.key)
      value ^= source.value
    }

    // It's dropped if other replacements combine to its key, whether or not answers cite those.
    if Solver.of(@facts.filter(each => each.is_replacement)).get(key) is none {
      id = @add_fact(key, value, is_replacement: true)
      replacements.push(Replacement { id, sources })
    }
  }

  expect @map.retire(Bits.of_words(retired))
    == Retirement { known, removed: leaving.map(fact => fact.id), replacements }
}

fn Pair.expect_agreement(self, keys: [Mask]) {
  for key in keys { expect @map.get(Bits.of_words(key)) == @solver.get(key) }
  expect @map.known_bits() == @solver.known_bits()
  expect @map.rank() == @solver.ids.size
  expect @map.size() == @facts.size and @map.ids() == @facts.map(fact => fact.id)
}

// Returns a key with up to this many bits, and a value that has nothing to do with it.
fn any_entry(edit rng: random.Rng, bits: Size) -> (Mask, u64) {
  var key = nothing
  for _ in 0..=rng.below(bits) { key = xor(key, only(rng.below(width))) }
  (key, rng.next())
}

// Returns what a few of the facts combine to.
fn Pair.implied_entry(self, edit rng: random.Rng) -> (Mask, u64) {
  var key = nothing, value = u64(0)
  for _ in 0..=rng.below(4) {
    fact = rng.choice(@facts) else break
    key = xor(key, fact.key)
    value ^= fact.value
  }

  (key, value)
}

fn Pair.next_entry(self, edit rng: random.Rng, bits: Size) -> (Mask, u64) {
  if rng.chance(0.3) { @implied_entry(edit rng) } else { any_entry(edit rng, bits) }
}

// Sparse keys make bits known one at a time, and dense ones make answers cite most of the entries.
test "the map agrees with plain elimination as it fills, empties and fills again" {
  set_time_limit(120s)
  bits = each(2, 4, width)
  var pair = Pair {}, rng = random.new(each(1, 2, 3))
  for target_rank in [width - 10, 40, width, 0] {
    while pair.map.rank() != target_rank {
      removal_chance = if pair.map.rank() < target_rank { 0.15 } else { 0.8 }
      if not pair.facts.is_empty() and rng.chance(removal_chance) {
        pair.remove(rng.below(pair.facts.size))
      } else {
        (key, value) = pair.next_entry(edit rng, bits)
        pair.insert(key, value)
      }

      pair.expect_agreement([pair.implied_entry(edit rng).0, any_entry(edit rng, bits).0])
    }

    pair.expect_agreement(pair.facts.map(fact => fact.key))
  }
}

// The larger retirements have more cancellers than fit in a word.
test "it agrees when a few bits or many are retired from a map that's nearly full" {
  set_time_limit(120s)
  bits = each(2, 4, width)
  var pair = Pair {}, rng = random.new(each(1, 2))
  for retired_count in [1, 100, 3, 30, 400] {
    while pair.map.rank() < width - 10 {
      (key, value) = pair.next_entry(edit rng, bits)
      pair.insert(key, value)
    }

    var retired = nothing
    for _ in 0..retired_count { retired = xor(retired, only(rng.below(width))) }
    old_keys = pair.facts.map(fact => fact.key)
    pair.retire(retired)
    pair.expect_agreement(old_keys + pair.facts.map(fact => fact.key))
  }
}

// Replacements build up over many calls here, and some of them are removed along the way.
test "it agrees when bits are retired one by one from a map with many redundant entries" {
  set_time_limit(120s)
  bits = each(2, 4, 12)
  var pair = Pair {}, rng = random.new(bits)
  for _ in 0..100 {
    while pair.facts.size < 3 * width {
      (key, value) = any_entry(edit rng, bits)
      pair.insert(key, pair.solver.get(key)?.value.le64(0) else value)
    }

    pair.retire(only(rng.below(width)))
    pair.remove(rng.below(pair.facts.size))
    pair.expect_agreement([pair.implied_entry(edit rng).0])
  }

  expect pair.facts.count(fact => fact.is_replacement) > 64
}

// Each redundant entry involves only a few others, so some corrections are made and some refused.
test "it agrees when each entry of a map that's full is corrected" {
  set_time_limit(120s)
  bits = each(2, 4, width)
  var pair = Pair {}, rng = random.new(each(1, 2))
  while pair.map.rank() < width {
    (key, value) = any_entry(edit rng, bits)
    pair.insert(key, value)
  }

  for _ in 0..30 {
    (key, value) = pair.implied_entry(edit rng)
    pair.insert(key, value)
  }

  var made_count = 0
  for at in 0..pair.facts.size {
    if pair.correct(at, rng.next()) { made_count += 1 }
    pair.expect_agreement([pair.facts[at].key, pair.implied_entry(edit rng).0])
  }

  expect 64 < made_count < width
}
