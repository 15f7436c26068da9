import system { FakeLog, FakeStdout }

test "the log shrinks and comes back, and a cut one is refused" {
  var stdout = FakeStdout.new()
  code = with Console = edit stdout, Log = FakeLog.new() { main() }
  expect code == 0
  expect stdout.out.utf8_lossy().lines() == [
    "249522 bytes are stored in 49057",
    "they came back the same",
    "without its last byte: the block is cut short",
  ]
}
