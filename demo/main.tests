import system { FakeLog, FakeStdout }

test "the testers stop on the first day that the chance is below 2%" {
  var stdout = FakeStdout.new()
  code = with Console = edit stdout, Log = FakeLog.new() { main() }
  expect code == 0

  printed = stdout.out.utf8_lossy()
  chances = printed.lines().filter_map(line => line.cut_text("a new one: ").1)
  expect chances == ["22.0%", "9.5%", "5.2%", "3.3%", "2.3%", "1.9%"]
  expect printed.ends_with("Time to stop. They found 145 of the 150 bugs.\n")
}
