import system { FakeLog, FakeStdout }

test "the demo lists its lottery, and draws one assignment" {
  var stdout = FakeStdout.new()
  code = with Console = edit stdout, Log = FakeLog.new() { main() }
  expect code == 0

  lines = stdout.out.utf8_lossy().lines().map(line => "{line}")
  expect lines.size == 6 and lines[5].starts_with("drawn: Ann: ")
  expect lines[..5] == [
    "1/6 Ann: study, Bo: attic, Cy: garden",
    "1/3 Ann: attic, Bo: study, Cy: garden",
    "1/6 Ann: attic, Bo: garden, Cy: study",
    "1/6 Ann: attic, Bo: garden, Di: study",
    "1/6 Ann: garden, Bo: attic, Di: study",
  ]
}
