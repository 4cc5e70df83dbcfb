// Runs the map at real sizes, checks what it answers, and prints how long each load takes.
import random
import xormap { Answer, Bits, Id, XorMap }
import ../tests/packets { make_room, send }

fn check(holds: Bool, what: Str) {
  if not holds { panic("expected that {what}") }
}

// A random mix of the first `width` bits, where `width` is a multiple of 64.
fn random_key(edit rng: random.Rng, width: Size) -> Bits {
  Bits.of_words(List.filled_by(width / 64, _ => rng.next()))
}

fn mix(packets: [List<u8>], key: Bits) -> List<u8> {
  var value = List.filled(packets[0].size, u8(0))
  for bit in key.iter() {
    packet = packets[bit]
    for at in 0..value.size { value[at] ^= packet[at] }
  }

  value
}

// Combines the entries that an answer cites, and compares that with the key and the value.
fn check_sources(map: XorMap, key: Bits, answer: Answer) {
  var rest = key, value = List.filled(map.value_size, u8(0))
  for at, id in answer.sources {
    check(at == 0 or answer.sources[at - 1] < id, "each source is cited once, oldest first")
    entry = map.entry(id) else panic("expected that each source is in the map")
    rest.toggle_all(entry.key)
    for index, byte in entry.value { value[index] ^= byte }
  }

  check(rest.is_empty() and value == answer.value, "the sources combine to the key and the value")
}

// Looks up a key that has to have an answer, and checks its sources.
fn checked_answer(map: XorMap, key: Bits) -> Answer {
  answer = map.get(key) else panic("expected an answer")
  check_sources(map, key, answer)
  answer
}

// Decodes packets from random mixes of them, and then removes half of the mixes.
fn dense_decoding(count: Size, packet_size: Size) {
  var rng = random.new(1)
  packets = List.filled_by(count, _ => rng.bytes(packet_size))
  keys = List.filled_by(count + 64, _ => random_key(edit rng, count))
  values = keys.map(key => mix(packets, key))
  var map = XorMap.new(packet_size), recovered = 0
  timed("decode {count} packets of {packet_size} bytes", () => {
    for at, key in keys {
      :new(_, known) = map.insert(key, values[at]) else continue
      check(known.all(each => each.value == packets[each.bit]), "packets are recovered intact")
      recovered += known.size
    }
  })

  check(recovered == count and map.size() == keys.size, "each packet is announced once")
  for bit in 0..count by 16 {
    check(checked_answer(map, Bits.of([bit])).value == packets[bit], "a packet can be looked up")
  }

  // This is the first packet's key, with another value.
  :contradictory(conflict) = map.insert(Bits.of([0]), packets[1]) else panic("expected a conflict")
  check_sources(map, Bits.of([0]), conflict)

  timed("  remove half of the entries", () => {
    for number in 0..count / 2 { _ = map.remove(Id(number)) }
  })

  timed("  look up every key", () => {
    for at, key in keys {
      expected = if at >= count / 2 { some(values[at]) } else { none }
      check(map.get(key)?.value == expected, "just the remaining entries are found")
    }
  })

  // The redundant entries have all stood in by now, so just one combination gives each key.
  check(map.rank() == map.size(), "the remaining entries are independent")
  for _ in 0..64 {
    var key = Bits.new(), chosen = List<Id>()
    for number in count / 2..keys.size {
      if rng.chance(0.5) {
        key.toggle_all(keys[number])
        chosen.push(Id(number))
      }
    }

    check(checked_answer(map, key).sources == chosen, "a mix cites the entries that it was made of")
  }
}

// Nothing is known until the last insertion, which rewrites every row.
fn long_chain(length: Size) {
  var map = XorMap.new(1)
  timed("solve a chain of {length} bits", () => {
    for bit in 1..length { _ = map.insert(Bits.of([bit - 1, bit]), [1]) }
    :new(_, known) = map.insert(Bits.of([0]), [0]) else panic("expected a new entry")
    check(known.size == length, "the whole chain is announced")
    check(known.all(each => each.value == [u8(each.bit % 2)]), "its values alternate")
  })

  check(checked_answer(map, Bits.of([length - 1])).sources.size == length, "its end cites it all")

  // Entry n links bit n to the next, so the bits above it are the ones that cite it.
  timed("  correct its first link", () => {
    :corrected(_, changed) = map.correct(0, [3]) else panic("expected a correction")
    check(changed.size == length - 1, "every bit above the link is listed")
    check(changed.all(each => each.value == [u8(2 + each.bit % 2)]), "they have their new values")
  })
}

// Nearly every entry is redundant, and the oldest is removed to make room for each new one.
fn sliding_window(insertions: Size, window: Size) {
  var rng = random.new(2), map = XorMap.new(8)
  timed("slide a window of {window} over {insertions} entries of 64 bits", () => {
    for number in 0..insertions {
      word = rng.next()
      _ = map.insert(Bits.of_words([word]), word.le_bytes())
      if number >= window { _ = map.remove(Id(number - window)) }
    }
  })

  check(map.size() == window and map.rank() == 64, "the window still determines every bit")
  check(map.known_bits().all(each => each.value.le64(0) == u64(1) << each.bit), "values are right")
  for bit in 0..64 { _ = checked_answer(map, Bits.of([bit])) }

  timed("  refuse to correct each of them", () => {
    for id in map.ids() {
      :contradictory(conflict) =
        map.correct(id, List.filled(8, u8(0))) else panic("expected a conflict")
      check(not conflict.sources.has(id), "the conflict is with other entries")
    }
  })
}

// Every entry leaves, since each has some of the retired packets.
fn dense_retiring(count: Size, packet_size: Size) {
  var rng = random.new(3), map = XorMap.new(packet_size)
  packets = List.filled_by(count, _ => rng.bytes(packet_size))
  for _ in 0..count + 64 {
    key = random_key(edit rng, count)
    _ = map.insert(key, mix(packets, key))
  }

  before = copy map
  timed("retire half of {count} packets of {packet_size} bytes", () => {
    retirement = map.retire(Bits.new().complement(count / 2))
    check(retirement.known.map(each => each.value) == packets[..count / 2], "they're reported")
    check(
      retirement.replacements.size == count / 2,
      "there's a replacement for each bit that's left",
    )
    for each in retirement.replacements.last_items(64) {
      entry = map.entry(each.id) else panic("expected that each replacement is in the map")
      check_sources(before, entry.key, Answer { value: entry.value, sources: each.sources })
    }
  })

  check(map.known_bits().map(each => each.value) == packets[count / 2..], "the others are known")
}

// Each packet comes in two mixes, one of them with a packet from the older half of the window.
fn mixed_stream() {
  window = 1024
  var map = XorMap.new(1)
  for n in 0..window { send(edit map, window, [n]) }
  for (from, to) in [(window, 10_000), (10_000, 20_000), (20_000, 140_000), (140_000, 150_000)] {
    timed("stream packets {from} to {to} on {window} positions", () => {
      for n in from..to {
        make_room(edit map, window, n)
        send(edit map, window, [n - 500, n])
        send(edit map, window, [n - 512 - n * n % 1_000_003 % 512, n])
        check(map.size() <= 2100, "entries don't pile up")
      }
    })
  }
}

// Each packet comes alone, so retiring its position removes just that entry.
fn plain_stream(window: Size) {
  var map = XorMap.new(1)
  for n in 0..window { send(edit map, window, [n]) }
  timed("stream a lap of single packets on {window} positions", () => {
    for n in window..2 * window {
      retirement = make_room(edit map, window, n)
      check(retirement.removed == [Id(n - window)], "just the old packet leaves")
      check(retirement.replacements.is_empty(), "nothing replaces it")
      send(edit map, window, [n])
    }
  })
}

fn timed<E>(what: Str, work: fn() fails E) fails E {
  start = Clock.monotonic()
  work()
  Console.print("{what}: {(Clock.monotonic() - start).ms()} ms")
}

fn main() {
  dense_decoding(1024, 1400)
  dense_decoding(4096, 16)
  dense_retiring(4096, 16)
  long_chain(4096)
  sliding_window(300_000, 100_000)
  mixed_stream()
  plain_stream(16_384)
}
