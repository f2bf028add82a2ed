import system { FakeLog, FakeStdout }

test "each item is shown once, and ties are in the order of the whole index" {
  var stdout = FakeStdout.new()
  code = with Console = edit stdout, Log = FakeLog.new() { main() }
  expect code == 0
  expect stdout.out.utf8_lossy().lines()
    == ["9 item 4", "7 item 1", "5 item 0", "5 item 2", "5 item 3", "5 item 5"]
}
