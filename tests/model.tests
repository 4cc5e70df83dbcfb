// Compares the map with a model that does no elimination: it lists every combination of its
// entries. After each step, every possible key is looked up.
import random
import xormap { Answer, Bits, Id, KnownBit, Replacement, Retirement, XorMap }

// The model's keys are masks of five bits, which stand for these bits in different words.
const positions: List<Size> = [0, 1, 63, 64, 200]
const key_count = 32

type Mask = Int where 0 <= it < key_count

// A fact is independent if it was new when it was inserted, or has since stood in for another.
data Fact { id: Id, mask: Int, value: u16, is_independent: Bool, is_replacement: Bool }

type Step =
  // Inserts the key with this value, which is usually a contradiction if the key is known.
  | insert(Mask, u16)
  // The same, but with the implied value if there is one.
  | agree(Mask, u16)
  | remove_present(u8)
  // The id may be present, removed or never given out.
  | remove_id(u8)
  | retire(Mask)
  // Flips these bits of a present entry's value, which may be none of them.
  | correct_present(u8, u16)
  | correct_id(u8, u16)

type Pair { map: XorMap = XorMap.new(2), facts: List<Fact> = [], stored: Int = 0 }

fn bits_of(mask: Int) -> Bits {
  var bits = Bits.new()
  for index, position in positions {
    if (mask >> index) % 2 == 1 { bits.add(position) }
  }

  bits
}

// Returns the value of every key that some of the facts combine to.
fn closure(facts: [Fact]) -> Map<Int, u16> {
  var values = Map.of_pairs([(0, u16(0))])
  for fact in facts {
    for known in values.entry_list() { values[known.key ^ fact.mask] = known.value ^ fact.value }
  }

  values
}

fn independent(facts: [Fact]) -> List<Fact> { facts.filter(fact => fact.is_independent) }

fn replacements_among(facts: [Fact]) -> List<Fact> { facts.filter(fact => fact.is_replacement) }

// Returns the single bits that have a value after a change, and had another or none before.
fn changed_bits(before: Map<Int, u16>, after: Map<Int, u16>) -> List<KnownBit> {
  var gained = List<KnownBit>()
  for index, bit in positions {
    if after.get(1 << index) is some(value) and before.get(1 << index) != value {
      gained.push(KnownBit { bit, value: value.le_bytes() })
    }
  }

  gained
}

fn Pair.expect_answer(self, answer: Answer, mask: Int, value: u16) {
  expect answer.value == value.le_bytes()

  var combined = (0, u16(0))
  for at, id in answer.sources {
    expect at == 0 or answer.sources[at - 1] < id
    fact = @facts.first_where(each => each.id == id) else panic("a cited entry isn't in the map")

    // Only one combination of the independent facts gives a key, so this leaves no choice.
    expect fact.is_independent
    combined = (combined.0 ^ fact.mask, combined.1 ^ fact.value)
  }

  expect combined == (mask, value)
}

fn Pair.answers(self) -> List<Answer?> {
  List.filled_by(key_count, mask => @map.get(bits_of(mask)))
}

fn Pair.insert(edit self, mask: Int, value: u16) {
  before = closure(@facts)
  answers = @answers()
  insertion = @map.insert(bits_of(mask), value.le_bytes())
  if before.get(mask) is some(implied) and implied != value {
    :contradictory(conflict) = insertion else panic("a contradiction was accepted")
    @expect_answer(conflict, mask, implied)
    expect @answers() == answers
    return
  }

  id = @add_fact(mask, value, is_replacement: false)
  if before.has(mask) {
    expect insertion == :redundant(id)
  } else {
    expect insertion == :new(id, changed_bits(before, closure(@facts)))
  }
}

fn Pair.add_fact(edit self, mask: Int, value: u16, is_replacement: Bool) -> Id {
  id = Id(@stored)
  @stored += 1
  @facts.push(Fact {
    id,
    mask,
    value,
    is_independent: not closure(@facts).has(mask),
    is_replacement,
  })

  id
}

fn Pair.correct(edit self, id: Id, value: u16) {
  before = @facts
  answers = @answers()
  correction = @map.correct(id, value.le_bytes())
  at = before.find_where(each => each.id == id) else {
    expect correction == :missing and @answers() == answers
    return
  }

  fact = before[at]
  if closure(before.filter(each => each.id != id)).get(fact.mask) is some(implied)
      and implied != value {
    :contradictory(conflict) = correction else panic("a contradiction was accepted")
    var without = copy self
    without.remove(id)
    without.expect_answer(conflict, fact.mask, implied)
    expect @answers() == answers
    return
  }

  @facts[at].value = value
  expect correction
    == :corrected(fact.value.le_bytes(), changed_bits(closure(before), closure(@facts)))
  expect @answers().map(answer => answer?.sources) == answers.map(answer => answer?.sources)
}

fn Pair.remove(edit self, id: Id) {
  removed = @map.remove(id).map(entry => (entry.key.list(), entry.value))
  fact = @facts.first_where(each => each.id == id)
  expect removed == fact.map(each => (bits_of(each.mask).list(), each.value.le_bytes().list()))
  expect @map.entry(id) is none
  @remove_fact(id)
}

fn Pair.remove_fact(edit self, id: Id) {
  @facts.retain(each => each.id != id)

  // The newest fact that no longer follows from the independent ones stands in.
  kept = closure(independent(@facts))
  if @facts.find_last_where(each => not kept.has(each.mask)) is some(heir) {
    @facts[heir].is_independent = true
  }
}

// What the facts with these ids combine to.
data Mix { ids: List<Id>, mask: Int, value: u16 }

fn Mix.plus(self, fact: Fact) -> Mix {
  Mix { ids: @ids + [fact.id], mask: @mask ^ fact.mask, value: @value ^ fact.value }
}

fn Pair.retire(edit self, retired: Int) {
  bits = bits_of(retired)
  before = @facts
  known = changed_bits(Map(), closure(before)).filter(each => bits.has(each.bit))
  leaving = before.filter(fact => (fact.mask & retired) != 0)
  for fact in leaving { @remove_fact(fact.id) }

  var canceller_mixes: List<Mix> = [Mix { ids: [], mask: 0, value: 0 }]
  var replacements = List<Replacement>()
  for fact in leaving {
    mixes = canceller_mixes.map(mix => mix.plus(fact))
    match mixes.filter(mix => (mix.mask & retired) == 0) {
      [] => canceller_mixes.extend(mixes)
      [mix] => if not closure(replacements_among(@facts)).has(mix.mask) {
        id = @add_fact(mix.mask, mix.value, is_replacement: true)
        replacements.push(Replacement { id, sources: mix.ids })
      }
      else => panic("several combinations of cancellers have the same retired bits")
    }
  }

  expect @map.retire(bits)
    == Retirement { known, removed: leaving.map(fact => fact.id), replacements }
  expect @map.size() <= before.size
  expect_nothing_else_lost(@map, before, retired)
}

// Compares a map with the facts that it had before retiring, without looking at how replacements
// are made. They have to go on agreeing as the inserted entries that stayed are removed from both.
fn expect_nothing_else_lost(take map: XorMap, take facts: List<Fact>, retired: Int) {
  loop {
    values = closure(facts).filter((mask, _) => (mask & retired) == 0)
    for mask in 0..key_count {
      expect map.get(bits_of(mask))?.value == values.get(mask).map(value => value.le_bytes().list())
    }

    at = facts.find_where(fact => (fact.mask & retired) == 0 and not fact.is_replacement)
      else return
    expect map.remove(facts.remove(at).id) is not none
  }
}

fn Pair.expect_agreement(self) {
  values = closure(@facts)
  for mask, answer in @answers() {
    expect (answer is not none) == values.has(mask)
    if answer is some(found) { @expect_answer(found, mask, values[mask]) }
  }

  expect @map.known_bits() == changed_bits(Map(), values)
  expect 1 << @map.rank() == values.size and @map.rank() == independent(@facts).size
  expect @map.size() == @facts.size and @map.ids() == @facts.map(fact => fact.id)

  // If some replacements canceled out, two of their combinations would have the same key.
  replacements = replacements_among(@facts)
  expect closure(replacements).size == 1 << replacements.size and replacements.size <= @map.rank()
  for fact in @facts {
    expect values[fact.mask] == fact.value
    expect @map.entry(fact.id) is some(entry)
      and entry.key.list() == bits_of(fact.mask).list()
      and entry.value == fact.value.le_bytes()
  }
}

fn Pair.run(edit self, step: Step) {
  match step {
    :insert(mask, value) => @insert(mask, value)
    :agree(mask, value) => @insert(mask, closure(@facts).get(mask) else value)
    :remove_present(pick) => if not @facts.is_empty() { @remove(@facts[pick % @facts.size].id) }
    :remove_id(number) => @remove(Id(number))
    :retire(mask) => @retire(mask)
    :correct_present(pick, flipped) => if not @facts.is_empty() {
      fact = @facts[pick % @facts.size]
      @correct(fact.id, fact.value ^ flipped)
    }
    :correct_id(number, value) => @correct(Id(number), value)
  }

  @expect_agreement()
}

test "the map agrees with a list of every combination" (steps: List<Step>) {
  var pair = Pair {}
  for step in steps { pair.run(step) }
}

// Generated lists are short. This hovers around the given size, so that slots are reused and
// redundant entries stand in many times over.
test "it still agrees after a long turnover" {
  usual_size = each(3, 5, 8)
  var pair = Pair {}, rng = random.new(usual_size)
  for _ in 0..400 {
    if rng.below(2 * usual_size) < pair.facts.size {
      pair.run(:remove_present(u8.wrap(rng.next())))
    } else {
      mask = rng.below(key_count)
      value = u16.wrap(rng.next())
      pair.run(if rng.chance(0.2) { :insert(mask, value) } else { :agree(mask, value) })
    }
  }
}

// Mostly one bit is retired at a time, so that replacements last long enough to be replaced too.
test "it still agrees after many retirements" {
  retiring_chance = each(0.05, 0.15, 0.3)
  var pair = Pair {}, rng = random.new(each(1, 2))
  for _ in 0..400 {
    if rng.chance(retiring_chance) {
      pair.run(:retire(if rng.chance(0.7) { 1 << rng.below(5) } else { rng.below(key_count) }))
    } else if rng.chance(0.2) {
      pair.run(:remove_present(u8.wrap(rng.next())))
    } else {
      pair.run(:agree(rng.below(key_count), u16.wrap(rng.next())))
    }
  }
}

// In a small map most corrections are made, and in a larger one most are contradictory.
test "it still agrees after many corrections" {
  usual_size = each(3, 5, 8)
  var pair = Pair {}, rng = random.new(usual_size)
  for _ in 0..400 {
    if rng.chance(0.05) {
      pair.run(:retire(1 << rng.below(5)))
    } else if rng.below(2 * usual_size) < pair.facts.size {
      pair.run(:remove_present(u8.wrap(rng.next())))
    } else {
      pair.run(:agree(rng.below(key_count), u16.wrap(rng.next())))
    }

    flipped = if rng.chance(0.1) { u16(0) } else { u16(1) << rng.below(16) }
    pair.run(:correct_present(u8.wrap(rng.next()), flipped))
  }
}
