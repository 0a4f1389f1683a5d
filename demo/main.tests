import system { FakeStdout }

test "the heat wave carries on over the missing day, and takes June's record" {
  var stdout = FakeStdout.new()
  with Console = edit stdout { main() }
  printed = stdout.out.utf8_lossy()
  lines = printed.lines()
  expect lines.has("July 6: 3 days at 30° or more ties the record of June 4 to June 6")
  expect lines.has("July 7: 4 days at 30° or more breaks the record of June 4 to June 6")
  expect lines.has("30° or more: 5 days, July 3 to July 8")
  expect lines.last() == "The hottest week never fell below 27°."
  expect not printed.contains("July 5:")
}
