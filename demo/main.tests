import system { FakeLog, FakeStdout }

expect decimal(-1250, 1000) == "-1.3" and decimal(-49, 1000) == "0.0"

test "the demo plays the whole ride, and ends with the seats level" {
  var stdout = FakeStdout.new()
  code = with Console = edit stdout, Log = FakeLog.new() { main() }
  expect code == 0
  printed = stdout.out.utf8_lossy()
  expect printed.contains(" 32s lights up     0.0   0.0   0.0")

  // At the end of the pull-out, seat 0 is at 48.6 mm, and seat 3 at half of that.
  expect printed.contains(" 22s pull out     48.6  48.6  48.7")
  expect printed.contains("9.8> 0.0  50%   24.3  24.3  24.3")
  expect printed.contains("0.0   0.0   0.0 off\n\nSeat 0's averages over 696 frames")
}
