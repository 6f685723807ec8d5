import system { FakeLog, FakeStdout }

test "the background task repairs the row, and every packet ends up on its route" {
  var stdout = FakeStdout.new()
  code = with Console = edit stdout, Log = FakeLog.new() { main() }
  expect code == 0
  expect stdout.out.utf8_lossy()
    .ends_with("port 3    port 2    port 5\nThe scrubber has repaired row 1\n")
}
