// Tests README.md's receiver. test/readme.sh checks that receiver.stet is the same program.
import system { FakeStdout }

// Returns the lines that receiving a mix prints.
fn Receiver.printed(edit self, numbers: [Size], value: u8) -> List<Text> {
  var stdout = FakeStdout.new()
  with Console = edit stdout { @receive(numbers, value) }
  stdout.out.utf8_lossy().lines().map(line => "{line}")
}

test "a packet that's listed twice cancels out" {
  var receiver = Receiver {}
  expect receiver.printed([0, 1, 1], 10) == ["packet 0 is 10"]
  expect receiver.printed([0], 10) == []
  expect receiver.printed([2, 2], 0) == [] and receiver.map.size() == 2
  expect receiver.printed([1], 11) == ["packet 1 is 11"]
}
