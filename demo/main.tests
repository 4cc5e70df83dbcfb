import system { FakeLog, FakeStdout }

test "the demo recovers its message and solves its puzzle" {
  var stdout = FakeStdout.new()
  code = with Console = edit stdout, Log = FakeLog.new() { main() }
  expect code == 0
  expect stdout.out.utf8_lossy() == """
    Recovering four packets from mixes of them:
    [0, 1] is new, and is entry 0
    [1, 2] is new, and is entry 1
    [0, 2] is redundant, and is entry 2
    [0, 2] contradicts entries [0, 1]
    [0, 1, 3] is new, and is entry 3
      packet 3 is "ON!!"
    [2, 3] is new, and is entry 4
      packet 0 is "MEET"
      packet 1 is "ME A"
      packet 2 is "T NO"
    packet 1 comes from entries [0, 1, 3, 4]
    entry 1 is removed
    packet 1 comes from entries [2, 3, 4]
    entry 2 is removed
    packet 1 isn't known

    To turn off the lights (#), press the buttons (o):
      . . . . .     . o o . o
      . . . . .     o . . . o
      . . # . .     o . o o .
      . . . . .     . . o . .
      . . . . .     o o . . .
    No presses can turn off just the lights [0].

    """
}
