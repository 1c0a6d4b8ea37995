import system { FakeLog, FakeStdout }

expect decimal(-1250, 1000) == "-1.3" and decimal(-49, 1000) == "0.0"

test "the demo plays the whole ride, and ends with both seats level" {
  var stdout = FakeStdout.new()
  code = with Console = edit stdout, Log = FakeLog.new() { main() }
  expect code == 0
  printed = stdout.out.utf8_lossy()
  expect printed.contains(" 32s lights up     0.0   0.0   0.0")
  expect printed.contains("0.0   0.0   0.0 off\n\nSeat 0's averages over 696 frames")
}
