import system { FakeStdout }

fn output() -> Text {
  var stdout = FakeStdout.new()
  with Console = edit stdout { main() }
  stdout.out.utf8_lossy()
}

test "the heat wave carries on over the missing day, and takes June's record" {
  printed = output()
  lines = printed.lines()
  expect lines.has("July 6: 3 days at 30° or more ties the record of June 4 to June 6")
  expect lines.has("July 7: 4 days at 30° or more breaks the record of June 4 to June 6")
  expect lines.has("30° or more: 5 days, July 3 to July 8")
  expect lines.last() == "The hottest week never fell below 27°."
  expect not printed.contains("July 5:")
}

test "a spell that's no record makes a headline if there was none like it for two weeks" {
  printed = output()
  expect printed.lines().filter(line => line.contains("since")) == [
    "July 4: 3 days at 29° or more is the longest such spell since June 4 to June 6",
    "July 4: 3 days at 28° or more is the longest such spell since June 12 to June 16",
    "July 6: 3 days at 30° or more is the longest such spell since June 4 to June 6",
    "July 6: 4 days at 28° or more is the longest such spell since June 12 to June 16",
    "July 7: 1 day at 34° or more is the longest such spell since June 22",
    "July 7: 1 day at 33° or more is the longest such spell since June 21 to June 22",
    "July 7: 5 days at 28° or more is the longest such spell since June 12 to June 16",
    "July 7: 5 days at 25° or more is the longest such spell since June 11 to June 16",
    "July 8: 6 days at 25° or more is the longest such spell since June 11 to June 16",
  ]
}
