import system { FakeLog, FakeStdout }

// What it prints for the basin, and for the channel.
fn reports() -> (Text, Text) {
  var stdout = FakeStdout.new()
  code = with Console = edit stdout, Log = FakeLog.new() { main() }
  expect code == 0
  printed = stdout.out.utf8_lossy()
  (basin, meeting) = printed.cut_text("\nLater")
  (basin, meeting else panic("there's a second report"))
}

test "the tanker is told to pass astern of the ferry, and to check on the yacht" {
  report = reports().0
  expect report.starts_with("tanker and ferry")
  expect report.ends_with(
    "Change course by 14 degrees and speed by 0 knots, but check on: yacht.\n"
  )
}

test "in the channel, she's told to sidestep at full speed" {
  expect reports().1.lines().last_items(2) == [
    "Change course by 6 degrees and speed by 0 knots, and turn back in 2:00.",
    "She's back on course in 2:14, 77 m to starboard.",
  ]
}
