import system { FakeLog, FakeStdout }

// Returns the first breakdown, and then the report.
fn output() -> (Text, Text) {
  var stdout = FakeStdout.new()
  code = with Console = edit stdout, Log = FakeLog.new() { main() }
  expect code == 0

  printed = stdout.out.utf8_lossy()
  (first, report) = printed.cut_text("For a report")
  (first, report else panic("there's no report"))
}

test "the demo shows seven groups, and never Bath by itself" {
  (printed, _) = output()
  expect printed.starts_with("age 21 to 27, tenure 0 to 2, office York: 3 of 7 are happy\n")
  expect printed.count("are happy") == 7 and not printed.contains("office Bath:")
}

test "the report has whole bands, and never shows the South by itself" {
  (_, report) = output()
  expect report.lines()[1..] == [
    "age under 30, place North or South: 5 of 13 are happy",
    "age 30 to 39, place North > Leeds or York: 6 of 8 are happy",
    "age 40 to 49, place North > Leeds: 5 of 7 are happy",
    "age 40 to 49, place North > York: 3 of 5 are happy",
    "age 50 and over, place North or South: 10 of 15 are happy",
  ]
}
