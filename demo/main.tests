import system { FakeLog, FakeStdout }

test "the tanker is told to pass astern of the ferry, and to check on the yacht" {
  var stdout = FakeStdout.new()
  code = with Console = edit stdout, Log = FakeLog.new() { main() }
  expect code == 0
  report = stdout.out.utf8_lossy()
  expect report.starts_with("tanker and ferry")
  expect report.ends_with(
    "Change course by 14 degrees and speed by 0 knots, but check on: yacht.\n"
  )
}
