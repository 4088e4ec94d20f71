import system { FakeLog, FakeStdout }

test "each product arrives with its image, and the spare image is sent too" {
  var stdout = FakeStdout.new()
  code = with Console = edit stdout, Log = FakeLog.new() { main() }
  expect code == 0
  expect stdout.out.utf8_lossy().lines() == [
    "Images: [2]",
    "  Assam: tea.png",
    "  Sencha: tea.png",
    "Images: [1]",
    "  Scone: cake.png",
    "Images: [3]",
  ]
}
