import system { FakeLog, FakeStdout }

test "the record finds the badly tuned region, and retuning cures it" {
  var stdout = FakeStdout.new()
  code = with Console = edit stdout, Log = FakeLog.new() { main() }
  expect code == 0
  printed = stdout.out.utf8_lossy()
  expect printed.contains("from there:\n  35.00%\n")
  expect printed.contains("First day, by [°C, kg]:\n  [150, 0]: RMS error 21.4 °C\n")
  expect printed.contains("[150, 0]: RMS error 0.7 °C\n")
}
