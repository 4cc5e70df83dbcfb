import xormap { Bits, XorMap }

const window = 4

// A number this far past the start of the window is taken for a mistake.
const too_far = 1000

// The map holds the packets from `oldest` on. Packet n has the position n % window.
type Receiver { map: XorMap = XorMap.new(1), oldest: Size = 0 }

// Takes the exclusive-or of the packets that have these numbers.
fn Receiver.receive(edit self, numbers: [Size], value: u8) {
  packets = without_pairs(numbers)
  first = packets.min() else return
  if first < @oldest or packets.any(n => n >= first + window or n >= @oldest + too_far) {
    Console.print("dropped {numbers}, which doesn't fit the window")
    return
  }

  while packets.any(n => n >= @oldest + window) { @retire_oldest() }
  match @map.insert(Bits.of(packets.map(n => n % window)), [value]) {
    :new(_, known) => for each in known {
      n = @oldest + (each.bit - @oldest).floor_mod(window)
      Console.print("packet {n} is {each.value[0]}")
    }
    :redundant(_) => {}
    :contradictory(_) => Console.print("{numbers} conflicts with earlier packets")
  }
}

// A packet that's mixed in twice cancels out, but `Bits.of` would count it once.
fn without_pairs(numbers: [Size]) -> List<Size> {
  var left = Set<Size>()
  for n in numbers {
    if not left.swap_remove(n) { left.add(n) }
  }

  left.keys()
}

fn Receiver.retire_oldest(edit self) {
  retirement = @map.retire(Bits.of([@oldest % window]))
  if retirement.known.is_empty() { Console.print("packet {@oldest} is lost") }
  @oldest += 1
}

fn main() {
  var receiver = Receiver {}  // Packet n is 10 + n.
  receiver.receive([0, 1, 2], 10 ^ 11 ^ 12)
  receiver.receive([0, 1, 3], 10 ^ 11 ^ 13)
  receiver.receive([4], 14)
  receiver.receive([3, 5], 13 ^ 15)
  receiver.receive([0], 10)  // This is late, and packet 4 has its position.
  receiver.receive([4, 5], 14 ^ 15)
}
