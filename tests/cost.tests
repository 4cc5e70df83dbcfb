// Holds the map to what its work and memory should be. Work is counted in the test runner's steps,
// so it doesn't depend on the machine.
import random
import runtime
import xormap { Bits, XorMap }

fn steps_so_far() -> Int {
  runtime.read(:test_steps) else panic("a test counts its steps")
}

// Returns the work that it takes to insert these keys, which are independent, into an empty map.
fn work_to_insert(keys: [Bits]) -> Int {
  var map = XorMap.new(0)
  start = steps_so_far()
  for key in keys { expect map.insert(key, []) is :new(_, _) }
  steps_so_far() - start
}

const link_count = 2048

// Each key joins a bit to the next one.
fn chain() -> List<Bits> { List.filled_by(link_count, bit => Bits.of([bit, bit + 1])) }

test "a chain is about as quick to insert upward as downward" {
  expect work_to_insert(chain()) <= 2 * work_to_insert(chain().reversed())
}

type Order = upward | downward | shuffled

fn arranged(count: Size, order: Order, edit rng: random.Rng) -> List<Size> {
  var numbers: List<Size> = List.filled_by(count, number => number)
  match order {
    :upward => {}
    :downward => numbers.reverse()
    :shuffled => rng.shuffle(edit numbers)
  }

  numbers
}

// Single bits take no elimination, so they cost just the pass that each insertion makes. A link
// joins each bit to one of the `reach` before it, which makes a chain, a tree or a bush.
test "linked pairs cost little more than single bits, however they're numbered and ordered" {
  var rng = random.new(each(1, 2))
  reach = each(1, 3, link_count)
  bits = arranged(link_count + 1, each(Order.all), edit rng)
  links = arranged(link_count, each(Order.all), edit rng)
    .map(at => Bits.of([bits[max(0, at - rng.below(reach))], bits[at + 1]]))

  singles = List.filled_by(link_count, bit => Bits.of([bit]))
  expect work_to_insert(links) <= 4 * work_to_insert(singles)
}
