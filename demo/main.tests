import system { FakeLog, FakeStdout }

test "the depth sounder wins, and only the corroded sensor is silenced" {
  var stdout = FakeStdout.new()
  code = with Console = edit stdout, Log = FakeLog.new() { main() }
  printed = stdout.out.utf8_lossy()
  expect code == 0
  expect printed.contains("depth    000100100000") and printed.contains("the wire 000100100000")
  expect printed.contains("wind     sent 0, and is silenced")
  expect printed.count("sent 20, and is active") == 3
}
