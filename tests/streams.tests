// Checks that a stream whose positions are retired in turn stays level in size, memory and work.
import random
import tasks
import xormap { Bits, WrongValueSize, XorMap }
import ./measuring { counted, full_window, memory_left, steps_so_far }
import ./packets { known_packet, make_room, packet, send }

const position_count = 8

// Gives a map each packet of a stream in turn. The last `lap` packets must take no more work than
// the first did, give or take the start of the stream, and leave it using no more memory.
fn expect_level_stream(
  packet_count: Size,
  lap: Size,
  receive: fn(edit XorMap, Size) fails WrongValueSize,
) {
  tasks.isolated(limits: counted, () => {
    var map = XorMap.new(1)
    first_start = steps_so_far()
    for n in 0..lap { receive(edit map, n) }
    first_work = steps_so_far() - first_start
    first_memory_left = memory_left()

    for n in lap..packet_count - lap { receive(edit map, n) }
    last_start = steps_so_far()
    for n in packet_count - lap..packet_count { receive(edit map, n) }
    expect steps_so_far() - last_start <= first_work + first_work / 100
    expect memory_left() >= first_memory_left
    expect map.rank() == position_count
  })
}

test "a million packets on eight positions take level memory and work" {
  set_time_limit(120s)
  expect_level_stream(1_000_000, 10_000, (map, n) => {
    if n >= position_count { make_room(edit map, position_count, n) }
    numbers: List<Size> = if n == 0 { [0] } else { [n - 1, n] }
    expect send(edit map, position_count, numbers) is :new(_, known)
      and known == [known_packet(position_count, n)]
    expect map.size() <= position_count
  })
}

// Each repeat outlives its packet, since the mix with the next packet cancels it.
test "a stream that repeats each packet is level without any removals" {
  set_time_limit(120s)
  expect_level_stream(100_000, 2000, (map, n) => {
    if n >= position_count { make_room(edit map, position_count, n) }
    if n > 0 {
      expect send(edit map, position_count, [n - 1, n]) is :new(_, known)
        and known == [known_packet(position_count, n)]
    }

    send(edit map, position_count, [max(0, n - 1)])
    expect map.size() <= 15
  })
}

test "a bit that's never retired doesn't make a stream grow" {
  var map = XorMap.new(1)
  for n in 0..10_000 {
    _ = map.retire(Bits.of([n % position_count]))
    send(edit map, position_count, [n])
    _ = map.insert(Bits.of([n % position_count, 8]), [packet(n) ^ 0x55])
    expect map.size() <= 17
  }

  expect map.get(Bits.of([8]))?.value == [0x55]
}

// This is test/scale.stet's mixed stream on a smaller window, since only a test can count its work.
test "a stream of mixes from across the window takes level work" {
  set_time_limit(120s)
  window = 128
  var map = full_window(window, :singles), work = List<Int>()
  for lap in 0..10 {
    start = steps_so_far()
    for n in window + 2000 * lap..window + 2000 * (lap + 1) {
      expect map.retire(Bits.of([n % window])).known.size == 1
      for back in [61, 64 + n * n % 1_000_003 % 64] {
        _ = map.insert(Bits.of([(n - back) % window, n % window]), [])
      }
    }

    work.push(steps_so_far() - start)
  }

  expect work[2..].all(each => each <= work[1] + work[1] / 4)
}

// An inserted mix leaves within one round of the positions, and whatever else the map keeps can't
// outnumber its rank. Nothing here depends on which mixes are sent. The bits above the window are
// never retired.
test "no stream of mixes piles up entries, if its positions are retired in turn" (seed: Int) {
  var rng = random.new(seed), map = XorMap.new(0)
  window = 1 + rng.below(24)
  fixed_count = rng.below(4)
  mixes_per_packet = 1 + rng.below(4)
  for n in 0..300 {
    expect map.retire(Bits.of([n % window])).replacements.size < window + fixed_count
    for _ in 0..mixes_per_packet {
      var key = Bits.of([rng.below(window)])
      for _ in 0..rng.below(3) { key.add(rng.below(window + fixed_count)) }
      _ = map.insert(key, [])
    }

    expect map.size() <= window * mixes_per_packet + map.rank()
  }
}
