import system { FakeLog, FakeStdout }

fn run_demo() -> Text {
  var stdout = FakeStdout.new()
  code = with Console = edit stdout, Log = FakeLog.new() { main() }
  expect code == 0
  stdout.out.utf8_lossy()
}

test "the depth sounder wins, and only the corroded sensor is silenced" {
  printed = run_demo()
  expect printed.contains("depth    000100100000") and printed.contains("the wire 000100100000")
  expect printed.contains("wind     sent 0, and is silenced")
  expect printed.count("sent 20, and is active") == 3
}

test "the repeating sensor comes back with only its newest reading" {
  printed = run_demo()
  expect printed.contains("healthy  sent 10 of 12kn, and dropped 0")
  expect printed.contains("silenced sent 0, and dropped 3000")
  expect printed.contains("back     sent 1 of 19kn, and dropped 0")
}
