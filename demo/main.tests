import system { FakeLog, FakeStdout }

test "Rye wins its tie with Pita, and no author has a third article" {
  var stdout = FakeStdout.new()
  code = with Console = edit stdout, Log = FakeLog.new() { main() }
  expect code == 0
  expect stdout.out.utf8_lossy().lines() == [
    "Page 1",
    "  0.90 Sourdough, by Ann",
    "  0.80 Brioche, by Ann",
    "  0.70 Rye, by Bo",
    "Page 2",
    "  0.70 Pita, by Cy",
    "  0.40 Naan, by Bo",
  ]
}
