import system { FakeLog, FakeStdout }

test "25 cards go as 10, 10 and 5" {
  var stdout = FakeStdout.new()
  code = with Console = edit stdout, Log = FakeLog.new() { main() }
  expect code == 0
  expect stdout.out.utf8_lossy().lines()
    == ["10 cards in 299 bytes", "10 cards in 309 bytes", "5 cards in 190 bytes"]
}
