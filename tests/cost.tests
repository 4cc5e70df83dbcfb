// Holds the map to what its work and memory should be. Work is counted in the test runner's steps,
// so it doesn't depend on the machine.
import random
import runtime
import tasks
import xormap { Bits, Id, WrongValueSize, XorMap }
import ./packets { known_packet, make_room, packet, send }

fn steps_so_far() -> Int {
  runtime.read(:test_steps) else panic("a test counts its steps")
}

// Returns the work that it takes to insert these keys, which are independent, into an empty map.
fn work_to_insert(keys: [Bits]) -> Int {
  var map = XorMap.new(0)
  start = steps_so_far()
  for key in keys { expect map.insert(key, []) is :new(_, _) }
  steps_so_far() - start
}

const link_count = 2048

// Each key joins a bit to the next one.
fn chain() -> List<Bits> { List.filled_by(link_count, bit => Bits.of([bit, bit + 1])) }

test "a chain is about as quick to insert upward as downward" {
  expect work_to_insert(chain()) <= 2 * work_to_insert(chain().reversed())
}

type Order = upward | downward | shuffled

fn arranged(count: Size, order: Order, edit rng: random.Rng) -> List<Size> {
  var numbers: List<Size> = List.filled_by(count, number => number)
  match order {
    :upward => {}
    :downward => numbers.reverse()
    :shuffled => rng.shuffle(edit numbers)
  }

  numbers
}

// Single bits take no elimination, so they cost just the pass that each insertion makes. A link
// joins each bit to one of the `reach` before it, which makes a chain, a tree or a bush.
test "linked pairs cost little more than single bits, however they're numbered and ordered" {
  var rng = random.new(each(1, 2))
  reach = each(1, 3, link_count)
  bits = arranged(link_count + 1, each(Order.all), edit rng)
  links = arranged(link_count, each(Order.all), edit rng)
    .map(at => Bits.of([bits[max(0, at - rng.below(reach))], bits[at + 1]]))

  singles = List.filled_by(link_count, bit => Bits.of([bit]))
  expect work_to_insert(links) <= 4 * work_to_insert(singles)
}

// Returns the work that it takes to remove these keys again, in this order of their ids.
fn work_to_remove(keys: [Bits], numbers: [Size]) -> Int {
  var map = XorMap.new(0)
  for key in keys { _ = map.insert(key, []) }
  start = steps_so_far()
  for number in numbers { expect map.remove(Id(number)) is not none }
  steps_so_far() - start
}

test "a chain costs little more to remove than single bits, in any order" {
  var rng = random.new(1)
  first = each(0, link_count)
  bits = arranged(link_count, each(Order.all), edit rng).map(at => first + at)
  numbers = arranged(link_count, each(Order.all), edit rng)
  links = bits.map(bit => Bits.of([bit, bit + 1]))
  singles = bits.map(bit => Bits.of([bit]))
  expect work_to_remove(links, numbers) <= 4 * work_to_remove(singles, numbers)
}

// A set that has ever had this bit takes a megabyte.
const far_bit = 1 << 23

// This is plenty for a map with a few hundred keys of 64 bits.
const small_map_bytes = 100_000

// The runtime only counts memory for work that has a limit. This one is never reached.
const counted = tasks.Limits { memory: 1 << 30 }

fn memory_left() -> Int {
  runtime.read(:memory_left) else panic("memory is being counted")
}

fn near_key(edit rng: random.Rng) -> Bits { Bits.of_words([rng.next()]) }

test "a far bit costs nothing once its entry is removed" {
  is_still_in_key = each(true, false)
  tasks.isolated(limits: counted, () => {
    start = memory_left()
    var rng = random.new(1), map = XorMap.new(0)
    for number in 0..32 {
      var key = near_key(edit rng)
      if number == 0 {
        key.add(far_bit)
        if not is_still_in_key { key.remove(far_bit) }
      }

      _ = map.insert(key, [])
    }

    for number in reverse 0..8 { _ = map.remove(Id(number)) }
    expect start - memory_left() <= small_map_bytes
    expect map.rank() == 24
  })
}

// Returns a key that usually has no far bits, and the bytes that it takes. Far bits are drawn from
// a few, so that they often cancel, and a key may have lost one again.
fn mixed_key(edit rng: random.Rng) -> (Bits, Int) {
  var key = if rng.chance(0.5) { near_key(edit rng) } else { Bits.of([rng.below(64)]) }
  var highest = 63
  while rng.chance(0.1) {
    bit = (far_bit >> rng.below(4)) + rng.below(2)
    highest = max(highest, bit)
    key.add(bit)
    if rng.chance(0.3) { key.remove(bit) }
  }

  (key, highest / 8)
}

// An entry is stored once, and accounts for a row of up to twice its width. The rest of the limit
// is for room that a set has reserved to grow into.
test "the map's memory follows the keys that it has now, whatever it had before" (seed: Int) {
  tasks.isolated(limits: counted, () => {
    start = memory_left()
    var rng = random.new(seed), map = XorMap.new(0), key_bytes = List<Int>()
    usual_size = 4 + rng.below(60)
    for _ in 0..150 {
      if rng.below(2 * usual_size) < map.size() {
        _ = map.remove(rng.choice(map.ids()) else panic("the map has an entry"))
      } else {
        (key, bytes) = mixed_key(edit rng)
        _ = map.insert(key, [])
        key_bytes.push(bytes)
      }

      present_bytes = map.ids().sum(id => key_bytes[Int(id)])
      expect start - memory_left() <= small_map_bytes + 5 * present_bytes
    }
  })
}

// The first eight keys have both bit 64 and the far bit, so retiring either one cancels both.
test "a far bit costs nothing once it's retired, or has canceled out of the replacements" {
  retired = each(far_bit, 64)
  tasks.isolated(limits: counted, () => {
    start = memory_left()
    var rng = random.new(1), map = XorMap.new(0)
    for number in 0..32 {
      var key = near_key(edit rng)
      if number < 8 { key.add_all(Bits.of([64, far_bit])) }
      _ = map.insert(key, [])
    }

    expect map.retire(Bits.of([retired])).replacements.size == 7
    expect start - memory_left() <= small_map_bytes
    expect map.rank() == 31
  })
}

// The second call's replacements all have the far bit, and the first call's stay to the end.
test "a far bit costs nothing once the replacements that had it have left" {
  is_retired = each(true, false)
  tasks.isolated(limits: counted, () => {
    start = memory_left()
    var rng = random.new(1), map = XorMap.new(0)
    for number in 0..32 {
      var key = near_key(edit rng)
      key.add(if number < 8 { 65 } else { 64 })
      if number == 0 { key.add(far_bit) }
      _ = map.insert(key, [])
    }

    _ = map.retire(Bits.of([64]))
    far_ids = map.retire(Bits.of([65])).replacements.map(each => each.id)
    expect far_ids.size == 7
    if is_retired {
      _ = map.retire(Bits.of([far_bit]))
    } else {
      for id in far_ids { _ = map.remove(id) }
    }

    expect start - memory_left() <= small_map_bytes
    expect map.rank() == if is_retired { 29 } else { 23 }
  })
}

// Returns the work that it takes to retire one bit of 64, with this many entries in the map.
fn work_to_retire(entry_count: Size) -> Int {
  var rng = random.new(1), map = XorMap.new(0)
  for _ in 0..entry_count { _ = map.insert(near_key(edit rng), []) }
  start = steps_so_far()
  _ = map.retire(Bits.of([0]))
  steps_so_far() - start
}

test "the work of retiring grows no faster than the number of redundant entries" {
  expect work_to_retire(16_000) <= 20 * work_to_retire(1000)
}

// What a window holds: each packet alone, or twice, or mixed with its neighbor so that neither is
// known, or each one as a replacement.
type Contents = singles | repeats | pairs | replacements

fn full_window(window: Size, contents: Contents) -> XorMap {
  var map = XorMap.new(0)
  for n in 0..window {
    keys: List<List<Size>> = match contents {
      :singles => [[n]]
      :repeats => [[n], [n]]
      :pairs => [[n, n ^ 1]]
      :replacements => [[window], [window, n]]
    }

    for key in keys { _ = map.insert(Bits.of(key), []) }
  }

  _ = map.retire(Bits.of([window]))
  map
}

// Returns the work that it takes to retire this many bits, which are spread over the window.
fn work_to_retire_from(window: Size, contents: Contents, bit_count: Size) -> Int {
  var map = full_window(window, contents)
  bits = Bits.of(List.filled_by(bit_count, n => window * (n + 1) / (bit_count + 1)))
  start = steps_so_far()
  _ = map.retire(bits)
  steps_so_far() - start
}

// Keys get wider as a window grows, so reading the whole of each one would be quadratic.
test "the work of retiring grows no faster than the window, whatever it holds" {
  set_time_limit(120s)
  contents = each(Contents.all)
  bit_count = each(0, 1, 2, 7)
  small = work_to_retire_from(1024, contents, bit_count)
  expect work_to_retire_from(4096, contents, bit_count) <= 4 * small + small / 4
}

test "retiring a bit of a large window is about as quick as removing its entry by hand" {
  set_time_limit(120s)
  var map = full_window(16_384, :singles)
  start = steps_so_far()
  for id in (map.get(Bits.of([8000])) else panic("the bit is known")).sources { _ = map.remove(id) }
  by_hand = steps_so_far() - start

  _ = map.retire(Bits.of([8001]))
  expect steps_so_far() - start - by_hand <= 3 * by_hand
}

// Gives a map each packet of a stream in turn. The last `lap` packets must take no more work than
// the first did, give or take the start of the stream, and leave it using no more memory.
fn expect_level_stream(
  packet_count: Size,
  lap: Size,
  receive: fn(edit XorMap, Size) fails WrongValueSize,
) {
  tasks.isolated(limits: counted, () => {
    var map = XorMap.new(1)
    first_start = steps_so_far()
    for n in 0..lap { receive(edit map, n) }
    first_work = steps_so_far() - first_start
    first_memory_left = memory_left()

    for n in lap..packet_count - lap { receive(edit map, n) }
    last_start = steps_so_far()
    for n in packet_count - lap..packet_count { receive(edit map, n) }
    expect steps_so_far() - last_start <= first_work + first_work / 100
    expect memory_left() >= first_memory_left
    expect map.rank() == position_count
  })
}

const position_count = 8

test "a million packets on eight positions take level memory and work" {
  set_time_limit(120s)
  expect_level_stream(1_000_000, 10_000, (map, n) => {
    if n >= position_count { make_room(edit map, position_count, n) }
    numbers: List<Size> = if n == 0 { [0] } else { [n - 1, n] }
    expect send(edit map, position_count, numbers) is :new(_, known)
      and known == [known_packet(position_count, n)]
    expect map.size() <= position_count
  })
}

// Each repeat outlives its packet, since the mix with the next packet cancels it.
test "a stream that repeats each packet is level without any removals" {
  set_time_limit(120s)
  expect_level_stream(100_000, 2000, (map, n) => {
    if n >= position_count { make_room(edit map, position_count, n) }
    if n > 0 {
      expect send(edit map, position_count, [n - 1, n]) is :new(_, known)
        and known == [known_packet(position_count, n)]
    }

    send(edit map, position_count, [max(0, n - 1)])
    expect map.size() <= 15
  })
}

test "a bit that's never retired doesn't make a stream grow" {
  var map = XorMap.new(1)
  for n in 0..10_000 {
    _ = map.retire(Bits.of([n % position_count]))
    send(edit map, position_count, [n])
    _ = map.insert(Bits.of([n % position_count, 8]), [packet(n) ^ 0x55])
    expect map.size() <= 17
  }

  expect map.get(Bits.of([8]))?.value == [0x55]
}

// This is test/scale.stet's mixed stream on a smaller window, since only a test can count its work.
test "a stream of mixes from across the window takes level work" {
  set_time_limit(120s)
  window = 128
  var map = full_window(window, :singles), work = List<Int>()
  for lap in 0..10 {
    start = steps_so_far()
    for n in window + 2000 * lap..window + 2000 * (lap + 1) {
      expect map.retire(Bits.of([n % window])).known.size == 1
      for back in [61, 64 + n * n % 1_000_003 % 64] {
        _ = map.insert(Bits.of([(n - back) % window, n % window]), [])
      }
    }

    work.push(steps_so_far() - start)
  }

  expect work[2..].all(each => each <= work[1] + work[1] / 4)
}

// An inserted mix leaves within one round of the positions, and whatever else the map keeps can't
// outnumber its rank. Nothing here depends on which mixes are sent. The bits above the window are
// never retired.
test "no stream of mixes piles up entries, if its positions are retired in turn" (seed: Int) {
  var rng = random.new(seed), map = XorMap.new(0)
  window = 1 + rng.below(24)
  fixed_count = rng.below(4)
  mixes_per_packet = 1 + rng.below(4)
  for n in 0..300 {
    expect map.retire(Bits.of([n % window])).replacements.size < window + fixed_count
    for _ in 0..mixes_per_packet {
      var key = Bits.of([rng.below(window)])
      for _ in 0..rng.below(3) { key.add(rng.below(window + fixed_count)) }
      _ = map.insert(key, [])
    }

    expect map.size() <= window * mixes_per_packet + map.rank()
  }
}
