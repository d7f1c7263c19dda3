import system { FakeStdout }

test "the demo finds the forced cell, and explains a wrong guess" {
  var stdout = FakeStdout.new()
  code = with Console = edit stdout { main() }
  expect code == 0
  printed = stdout.out.utf8_lossy()
  expect printed.contains("Mill must have picked 7 crates of quinces.")
  expect printed.contains(
    "No, because column 3 must add up to 7, but the cells there hold at most 6"
  )
}
