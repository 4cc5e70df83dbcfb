// Holds the map to what its work and memory should be. Work is counted in the test runner's steps,
// so it doesn't depend on the machine.
import runtime
import xormap { Bits, XorMap }

fn steps_so_far() -> Int {
  runtime.read(:test_steps) else panic("a test counts its steps")
}

// Returns the work that it takes to insert these keys, which are independent, into an empty map.
fn work_to_insert(keys: [Bits]) -> Int {
  var map = XorMap.new(0)
  start = steps_so_far()
  for key in keys { expect map.insert(key, []) is :new(_, _) }
  steps_so_far() - start
}

const link_count = 2048

// Each key joins a bit to the next one.
fn chain() -> List<Bits> { List.filled_by(link_count, bit => Bits.of([bit, bit + 1])) }

test "a chain is about as quick to insert upward as downward" {
  expect work_to_insert(chain()) <= 2 * work_to_insert(chain().reversed())
}
