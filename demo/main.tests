import system { FakeLog, FakeStdout }

test "the demo learns to check the stock early, and to leave the fraud service for last" {
  set_time_limit(120s)
  var stdout = FakeStdout.new()
  code = with Console = edit stdout, Log = FakeLog.new() { main() }
  expect code == 0

  printed = stdout.out.utf8_lossy()
  lines = printed.lines()
  expect lines[2].starts_with("  in_stock ") and lines[6].starts_with("  fraud_score ")
  expect lines[7] == "Spent 1923889, and saved about 937074."
}
