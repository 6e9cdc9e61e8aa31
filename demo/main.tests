import system { FakeLog, FakeStdout }

test "the demo prints the shorter log and its record" {
  var stdout = FakeStdout.new()
  code = with Console = edit stdout, Log = FakeLog.new() { main() }
  expect code == 0
  expect stdout.out.utf8_lossy().lines() == [
    "sun move(7) replaces [0, 2]",
    `boat paint("red") replaces [1]`,
    `boat paint("green") replaces [4, 6]`,
    "sun move(-7) replaces [5]",
    "canceled: [[3, 7]]",
    "the tablet resumes at 2, and not at 3",
  ]
}
