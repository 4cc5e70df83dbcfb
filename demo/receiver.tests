// Tests README.md's receiver. test/readme.sh checks that receiver.stet is the same program.
import random
import system { FakeStdout }
import ../tests/packets { packet }

// Returns the lines that receiving a mix prints.
fn Receiver.printed(edit self, numbers: [Size], value: u8) -> List<Text> {
  var stdout = FakeStdout.new()
  with Console = edit stdout { @receive(numbers, value) }
  stdout.out.utf8_lossy().lines().map(line => "{line}")
}

test "a packet that's listed twice cancels out" {
  var receiver = Receiver {}
  expect receiver.printed([0, 1, 1], 10) == ["packet 0 is 10"]
  expect receiver.printed([0], 10) == []
  expect receiver.printed([2, 2], 0) == [] and receiver.map.size() == 2
  expect receiver.printed([1], 11) == ["packet 1 is 11"]
}

// Most of a mix's packets are close to the window, and may be listed any number of times.
test "only packets that are listed an odd number of times count, and values are right" (seed: Int) {
  var rng = random.new(seed), receiver = Receiver {}, plain = Receiver {}
  for _ in 0..60 {
    var numbers = List<Size>(), value = u8(0)
    for _ in 0..rng.below(6) {
      numbers.push(max(0, plain.oldest - 1 + rng.below(window + 2)))
    }

    if rng.chance(0.3) { numbers.grow_by(2, rng.below(200)) }
    rng.shuffle(edit numbers)
    for n in numbers { value ^= packet(n) }

    odd = Set.of(numbers).keys().filter(n => numbers.count(each => each == n) % 2 == 1)
    expected = if odd.is_empty() { List<Text>() } else { plain.printed(odd, value) }
    lines = receiver.printed(numbers, value)
    expect lines == expected.map(line => line.replace("{odd}", "{numbers}"))
    expect receiver.oldest == plain.oldest and receiver.map.size() == plain.map.size()
    for line in lines {
      ["packet", n, "is", said] = line.words().list() else continue
      expect said == "lost" or said == "{packet(Size(n.to_int() else panic("it's a number")))}"
    }
  }
}

test "a mix with no packets left is ignored, whatever its value" {
  var receiver = Receiver {}
  expect receiver.printed([], 7) == [] and receiver.printed([9, 9], 7) == []
  expect receiver.oldest == 0 and receiver.map.size() == 0
}

fn dropped(numbers: [Size]) -> List<Text> { ["dropped {numbers}, which doesn't fit the window"] }

test "a packet that's 1,000 or more past the start of the window is dropped" {
  var receiver = Receiver {}
  expect receiver.printed([0], 10) == ["packet 0 is 10"]
  expect receiver.printed([100_000_000], 1) == dropped([100_000_000])
  expect receiver.printed([1000], 1) == dropped([1000])
  expect receiver.printed([1], 11) == ["packet 1 is 11"]
  lost = List.filled_by(994, at => "packet {2 + at} is lost")
  expect receiver.printed([999], 7) == lost + ["packet 999 is 7"]
}

// A receiver may start anywhere, as it does after a long outage.
test "no number moves the window far, and one that's too far changes nothing" (
  first: u32,
  far: Size,
) {
  start = Size(first)
  var receiver = Receiver { oldest: start }
  expect receiver.printed([start], 10) == ["packet {start} is 10"]
  highest = each(start + 999, start + 1000, start + 1001, max(far, start + 1000), Size.largest())
  numbers: List<Size> = each([highest], [highest - 1, highest], [highest, highest - 3])
  lines = receiver.printed(numbers, 7)
  if highest < start + 1000 {
    expect receiver.oldest == highest - window + 1 and receiver.map.size() == 1
  } else {
    expect lines == dropped(numbers) and receiver.oldest == start and receiver.map.ids() == [0]
  }
}

test "the limit moves with the window, and isn't held against a number that cancels" {
  var receiver = Receiver {}
  for n in 999..10_000 by 996 { expect receiver.printed([n], 7).last() == "packet {n} is 7" }
  n = receiver.oldest
  expect receiver.printed([100_000_000, n, 100_000_000], 9) == ["packet {n} is 9"]
}

test "a receiver that's started again drops earlier packets, and recovers the later ones" {
  var receiver = Receiver { oldest: 5001 }
  expect receiver.printed([5000], 0) == dropped([5000])
  expect receiver.printed([5001, 5002], 3) == []
  expect receiver.printed([5002], 2) == ["packet 5001 is 1", "packet 5002 is 2"]
  expect receiver.printed([5001], 9) == ["[5001] conflicts with earlier packets"]
  expect receiver.printed([5006], 6) == ["packet 5006 is 6"]
}
