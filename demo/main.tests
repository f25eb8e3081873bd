import system { FakeLog, FakeStdout }

test "the demo prints a plan and then a shortfall" {
  var stdout = FakeStdout.new()
  code = with Console = edit stdout, Log = FakeLog.new() { main() }
  printed = stdout.out.utf8_lossy()
  expect code == 0
  expect printed.contains("Order 1: 200 at $6.60, placed in week 2 for week 3\n")
  expect printed.contains("Ordering $120.00 + purchase $2160.00 + holding $94.50 = $2374.50\n")
  expect printed.ends_with("With batches of at most 60, period 4 must fall short by 15 units.\n")
}
