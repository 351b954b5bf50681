import system { FakeLog, FakeStdout }

test "the heap lasts the year, and loses no count" {
  set_time_limit(120s)
  var stdout = FakeStdout.new()
  code = with Console = edit stdout, Log = FakeLog.new() { main() }
  expect code == 0
  expect stdout.out.contains("wears out on day 70")
  expect stdout.out.contains("52 power cuts hit a counter")
  expect stdout.out.contains("13 power cuts") and stdout.out.contains("counted 525,600 liters")
}
