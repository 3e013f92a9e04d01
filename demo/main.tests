import system { FakeLog, FakeStdout }

test "the demo finds the made-up rower's habit, and draws each phase" {
  var stdout = FakeStdout.new()
  code = with Console = edit stdout, Log = FakeLog.new() { main() }
  printed = stdout.out.utf8_lossy()
  lines = printed.lines()
  expect code == 0
  expect lines[1].starts_with("  force low in the body swing: ")
  expect Phase.all.all(phase => lines.any(line => line.starts_with(phase.title)))
}
