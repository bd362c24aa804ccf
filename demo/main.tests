import system { FakeLog, FakeStdout }

test "the boats are listed in their finishing order" {
  var stdout = FakeStdout.new()
  code = with Console = edit stdout, Log = FakeLog.new() { main() }
  expect code == 0

  printed = stdout.out.utf8_lossy()
  expect printed.lines()[..5] == [
    "ILCA  Petrel  4 laps  3087s",
    "ILCA  Tern    4 laps  3120s",
    "ILCA  Skua    3 laps  2405s",
    "Solo  Gannet  3 laps  2655s",
    "Solo  Puffin  3 laps  2710s",
  ]

  expect printed.lines()[5].starts_with("The Solo winner is Gannet,")
}
