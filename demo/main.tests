import system { FakeLog, FakeStdout }

test "the demo finds the dropout and the change of speed" {
  var stdout = FakeStdout.new()
  code = with Console = edit stdout, Log = FakeLog.new() { main() }
  expect code == 0
  expect stdout.out.utf8_lossy().lines() == [
    "1200 values from 0, step 10000/3, corrections up to 1",
    "1501 values from 5000000, step 10000/3, corrections up to 1",
    "499 values from 10010000, step 10000, corrections up to 0",
    "index 1200: a gap from 3996667 to 5000000",
    "index 2701: a new rate",
    "nearest to 4900000: index 1200, among [3996667, 5000000, 5003334]",
    "every 800th: [0, 2666667, 6333334, 9000000]",
    "at 300 Hz: 300 of 3000 samples lost",
  ]
}
