import system { FakeLog, FakeStdout }

test "the demo shows seven groups, and never Bath by itself" {
  var stdout = FakeStdout.new()
  code = with Console = edit stdout, Log = FakeLog.new() { main() }
  expect code == 0

  printed = stdout.out.utf8_lossy()
  expect printed.starts_with("age 21 to 27, tenure 0 to 2, office York: 3 of 7 are happy\n")
  expect printed.count("are happy") == 7 and not printed.contains("office Bath:")
}
