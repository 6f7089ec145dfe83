import system { FakeLog, FakeStdout }

test "exactly the acknowledged tiles are new" {
  var stdout = FakeStdout.new()
  code = with Console = edit stdout, Log = FakeLog.new() { main() }
  expect code == 0
  expect stdout.out.utf8_lossy().lines() == [
    "Set 10000 tiles to 10 m, with 25 band rewrites.",
    "The power failed after 2061 tiles were set to 20 m.",
    "2061 tiles are at 20 m.",
    "7939 tiles are at 10 m.",
  ]
}
