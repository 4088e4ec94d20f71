import system { FakeLog, FakeStdout }

test "a hundred cards go as three parts, which join" {
  var stdout = FakeStdout.new()
  code = with Console = edit stdout, Log = FakeLog.new() { main() }
  expect code == 0
  expect stdout.out.utf8_lossy().lines() == [
    "Teashop: 41 from Card 0",
    "Teashop: 41 from Card 41",
    "Teashop: 18 from Card 82",
    "restored: true",
  ]
}
