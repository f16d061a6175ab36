import system { FakeLog, FakeStdout }

test "every picture reads back, and the great storm is still whole" {
  set_time_limit(120s)
  var stdout = FakeStdout.new()
  code = with Console = edit stdout, Log = FakeLog.new() { main() }
  printed = stdout.out.utf8_lossy()
  expect code == 0
  expect printed.contains("1440 pictures taken, 3341 layers shed, 1440 read back intact")
  expect printed.contains(".{"#".repeat(16)}{".".repeat(40)}  storm 10")
}
