import system { FakeStdout }

test "the demo prints three sessions and an alarm" {
  var stdout = FakeStdout.new()
  with Console = edit stdout { main() }
  expect stdout.out.utf8_lossy().lines()
    == ["ann: 2 lines", "bob: 1 line", "ann: 1 line", "the average reached 5.06 at sample 53"]
}
