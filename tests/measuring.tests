// Helpers for the tests of what the map costs. Work is counted in the test runner's steps, so it
// doesn't depend on the machine.
import random
import runtime
import tasks
import xormap { Bits, XorMap }

pub fn steps_so_far() -> Int {
  runtime.read(:test_steps) else panic("a test counts its steps")
}

// The runtime only counts memory for work that has a limit. This one is never reached.
pub const counted = tasks.Limits { memory: 1 << 30 }

pub fn memory_left() -> Int {
  runtime.read(:memory_left) else panic("memory is being counted")
}

pub fn near_key(edit rng: random.Rng) -> Bits { Bits.of_words([rng.next()]) }

// What a window holds: each packet alone, or twice, or mixed with its neighbor so that neither is
// known, or each one as a replacement.
pub type Contents = singles | repeats | pairs | replacements

pub fn full_window(window: Size, contents: Contents) -> XorMap {
  var map = XorMap.new(0)
  for n in 0..window {
    keys: List<List<Size>> = match contents {
      :singles => [[n]]
      :repeats => [[n], [n]]
      :pairs => [[n, n ^ 1]]
      :replacements => [[window], [window, n]]
    }

    for key in keys { _ = map.insert(Bits.of(key), []) }
  }

  _ = map.retire(Bits.of([window]))
  map
}
