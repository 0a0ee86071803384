import system { FakeLog, FakeStdout }

test "the demo's shouts come out at the ceiling" {
  var stdout = FakeStdout.new()
  with Console = edit stdout, Log = FakeLog.new() { main() }
  printed = stdout.out.utf8_lossy()
  expect printed.contains("#|-") and printed.ends_with(" to 29204.\n")
}
