import system { FakeStdout }

test "the demo prints three sessions and an alarm" {
  var stdout = FakeStdout.new()
  with Console = edit stdout { expect main() == 0 }
  expect stdout.out.utf8_lossy().lines() == [
    "ann: 2 lines, 0 to 4, idle",
    "bob: 2 lines, 1 to 12, idle",
    "ann: 2 lines, 50 to 52, source_ended",
    "the average reached 5.06 at sample 53",
  ]
}
