import system { FakeLog, FakeStdout }

test "the gift set moves to the second part together" {
  var stdout = FakeStdout.new()
  code = with Console = edit stdout, Log = FakeLog.new() { main() }
  expect code == 0
  expect stdout.out.utf8_lossy().lines() == [
    "The Corner Teashop, part 1 of 3, 263 bytes",
    "  Tea (4 of 7): Assam, Sencha, Earl Grey, Darjeeling first flush",
    "The Corner Teashop, part 2 of 3, 305 bytes",
    "  Tea (3 of 7): Matcha, Bamboo whisk, Clay bowl",
    "  Cake (1 of 3): Lemon drizzle",
    "The Corner Teashop, part 3 of 3, 185 bytes",
    "  Cake (2 of 3): Scone, Parkin",
    "Joined backwards, the parts restore all 494 bytes: true",
    "Refused: sections[0].products[4], in a group of 3 items, needs a part of 228 bytes, and the limit is 200",
  ]
}
