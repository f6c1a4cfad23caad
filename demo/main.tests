import system { FakeLog, FakeStdout }

test "the demo finds the starts that it made up" {
  var stdout = FakeStdout.new()
  code = with Console = edit stdout, Log = FakeLog.new() { main() }
  expect code == 0
  printed = stdout.out.utf8_lossy()
  lines = printed.lines()
  for index, ending in ["at 0", "at 275", "at 412", "at 630", "[0, 1100]", "matches nothing"] {
    expect lines[index].ends_with(ending)
  }

  expect lines.last() == "rejected roof and garden at an offset of -470"
}
