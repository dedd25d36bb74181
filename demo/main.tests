import system { FakeLog, FakeStdout }

test "the demo lowers one gain for good, and explains the other swings" {
  var stdout = FakeStdout.new()
  code = with Console = edit stdout, Log = FakeLog.new() { main() }
  expect code == 0

  printed = stdout.out.utf8_lossy()
  expect printed.count("keep the gain") == 1 and printed.count("try lowering") == 2
  expect printed.contains("steam: the swing eased, so keep the gain at 3.5")
  expect printed.contains("steam: the cause looks like tuning")
  expect printed.contains("level: restore the gain to 2,")
  expect printed.contains("level: the cause looks like an outside disturbance")
  expect printed.contains("feed: the cause looks like a moving target")
}
