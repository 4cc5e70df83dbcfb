// Holds inserting, removing and retiring to the work that each should take.
import random
import xormap { Bits, Id, XorMap }
import ./measuring { Contents, full_window, near_key, steps_so_far }

// Returns the work that it takes to insert these keys, which are independent, into an empty map.
fn work_to_insert(keys: [Bits]) -> Int {
  var map = XorMap.new(0)
  start = steps_so_far()
  for key in keys { expect map.insert(key, []) is :new(_, _) }
  steps_so_far() - start
}

const link_count = 2048

// Each key joins a bit to the next one.
fn chain() -> List<Bits> { List.filled_by(link_count, bit => Bits.of([bit, bit + 1])) }

test "a chain is about as quick to insert upward as downward" {
  expect work_to_insert(chain()) <= 2 * work_to_insert(chain().reversed())
}

type Order = upward | downward | shuffled

fn arranged(count: Size, order: Order, edit rng: random.Rng) -> List<Size> {
  var numbers: List<Size> = List.filled_by(count, number => number)
  match order {
    :upward => {}
    :downward => numbers.reverse()
    :shuffled => rng.shuffle(edit numbers)
  }

  numbers
}

// Single bits take no elimination, so they cost just the pass that each insertion makes. A link
// joins each bit to one of the `reach` before it, which makes a chain, a tree or a bush.
test "linked pairs cost little more than single bits, however they're numbered and ordered" {
  var rng = random.new(each(1, 2))
  reach = each(1, 3, link_count)
  bits = arranged(link_count + 1, each(Order.all), edit rng)
  links = arranged(link_count, each(Order.all), edit rng)
    .map(at => Bits.of([bits[max(0, at - rng.below(reach))], bits[at + 1]]))

  singles = List.filled_by(link_count, bit => Bits.of([bit]))
  expect work_to_insert(links) <= 4 * work_to_insert(singles)
}

// Returns the work that it takes to remove these keys again, in this order of their ids.
fn work_to_remove(keys: [Bits], numbers: [Size]) -> Int {
  var map = XorMap.new(0)
  for key in keys { _ = map.insert(key, []) }
  start = steps_so_far()
  for number in numbers { expect map.remove(Id(number)) is not none }
  steps_so_far() - start
}

test "a chain costs little more to remove than single bits, in any order" {
  var rng = random.new(1)
  first = each(0, link_count)
  bits = arranged(link_count, each(Order.all), edit rng).map(at => first + at)
  numbers = arranged(link_count, each(Order.all), edit rng)
  links = bits.map(bit => Bits.of([bit, bit + 1]))
  singles = bits.map(bit => Bits.of([bit]))
  expect work_to_remove(links, numbers) <= 4 * work_to_remove(singles, numbers)
}

// Returns the work that it takes to retire one bit of 64, with this many entries in the map.
fn work_to_retire(entry_count: Size) -> Int {
  var rng = random.new(1), map = XorMap.new(0)
  for _ in 0..entry_count { _ = map.insert(near_key(edit rng), []) }
  start = steps_so_far()
  _ = map.retire(Bits.of([0]))
  steps_so_far() - start
}

test "the work of retiring grows no faster than the number of redundant entries" {
  expect work_to_retire(16_000) <= 20 * work_to_retire(1000)
}

// Returns the work that it takes to retire this many bits, which are spread over the window.
fn work_to_retire_from(window: Size, contents: Contents, bit_count: Size) -> Int {
  var map = full_window(window, contents)
  bits = Bits.of(List.filled_by(bit_count, n => window * (n + 1) / (bit_count + 1)))
  start = steps_so_far()
  _ = map.retire(bits)
  steps_so_far() - start
}

// Keys get wider as a window grows, so reading the whole of each one would be quadratic.
test "the work of retiring grows no faster than the window, whatever it holds" {
  set_time_limit(120s)
  contents = each(Contents.all)
  bit_count = each(0, 1, 2, 7)
  small = work_to_retire_from(1024, contents, bit_count)
  expect work_to_retire_from(4096, contents, bit_count) <= 4 * small + small / 4
}

test "retiring a bit of a large window is about as quick as removing its entry by hand" {
  set_time_limit(120s)
  var map = full_window(16_384, :singles)
  start = steps_so_far()
  for id in (map.get(Bits.of([8000])) else panic("the bit is known")).sources { _ = map.remove(id) }
  by_hand = steps_so_far() - start

  _ = map.retire(Bits.of([8001]))
  expect steps_so_far() - start - by_hand <= 3 * by_hand
}
