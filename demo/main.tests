import system { FakeLog, FakeStdout }

test "the demo finds both shifts, and nothing else" {
  var stdout = FakeStdout.new()
  code = with Console = edit stdout, Log = FakeLog.new() { main() }
  expect code == 0
  expect stdout.out.utf8_lossy().lines()[1..] == [
    "Jar 306: the weight went up from 499.9 g to about 503.5 g, likely at jar 300.",
    "Jar 607: the weight went down from 501.9 g to about 497.5 g, likely at jar 602.",
  ]
}
