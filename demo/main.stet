// Two programs that use the package: one recovers lost packets, and one solves Lights Out.
import xormap { Bits, Id, XorMap }

const message: List<Text> = ["MEET", "ME A", "T NO", "ON!!"]

// What a sender would transmit: the exclusive-or of some of the message's packets.
fn mix(packets: [Size]) -> List<u8> {
  var bytes = List.filled(4, u8(0))
  for packet in packets {
    for at, byte in message[packet].bytes { bytes[at] ^= byte }
  }

  bytes
}

// Bit n of a key stands for packet n, so a known bit is a recovered packet.
fn receive(edit map: XorMap, packets: [Size], bytes: [u8]) {
  match map.insert(Bits.of(packets), bytes) {
    :new(id, known) => {
      Console.print("{packets} is new, and is entry {id}")
      for each in known {
        Console.print("  packet {each.bit} is \"{each.value.utf8_lossy()}\"")
      }
    }
    :redundant(id) => Console.print("{packets} is redundant, and is entry {id}")
    :contradictory(conflict) => Console.print("{packets} contradicts entries {conflict.sources}")
  }
}

fn show_sources(map: XorMap, packet: Size) {
  if map.get(Bits.of([packet])) is some(answer) {
    Console.print("packet {packet} comes from entries {answer.sources}")
  } else {
    Console.print("packet {packet} isn't known")
  }
}

fn recover_packets() {
  Console.print("Recovering four packets from mixes of them:")
  var map = XorMap.new(4)
  receive(edit map, [0, 1], mix([0, 1]))
  receive(edit map, [1, 2], mix([1, 2]))
  receive(edit map, [0, 2], mix([0, 2]))
  receive(edit map, [0, 2], "JUNK")
  receive(edit map, [0, 1, 3], mix([0, 1, 3]))
  receive(edit map, [2, 3], mix([2, 3]))
  show_sources(map, 1)

  // The redundant entry makes up for the first removal, and nothing does for the second.
  for id in [Id(1), Id(2)] {
    _ = map.remove(id)
    Console.print("entry {id} is removed")
    show_sources(map, 1)
  }
}

const side = 5

// Pressing a button toggles its own light and those beside it.
fn toggled_by(button: Size) -> Bits {
  var lights = Bits.of([button])
  if button % side > 0 { lights.add(button - 1) }
  if button % side < side - 1 { lights.add(button + 1) }
  if button >= side { lights.add(button - side) }
  if button < side * (side - 1) { lights.add(button + side) }
  lights
}

// Only the sources matter here, so the values are empty. Entry n is button n.
fn solve_lights_out(lit: Bits) {
  var map = XorMap.new(0)
  for button in 0..side * side { _ = map.insert(toggled_by(button), []) }

  answer = map.get(lit) else {
    Console.print("No presses can turn off just the lights {lit.list()}.")
    return
  }

  Console.print("To turn off the lights (#), press the buttons (o):")
  for row in 0..side {
    var lights = "", buttons = ""
    for cell in row * side..(row + 1) * side {
      lights.add(if lit.has(cell) { " #" } else { " ." })
      buttons.add(if answer.sources.has(Id(cell)) { " o" } else { " ." })
    }

    Console.print(" {lights}    {buttons}")
  }
}

fn main() {
  recover_packets()
  Console.print("")
  solve_lights_out(Bits.of([12]))
  solve_lights_out(Bits.of([0]))
}
