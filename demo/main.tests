import system { FakeEnv, FakeLog, FakeStdout }

test "the demo prints the passage in README.md" {
  var stdout = FakeStdout.new()
  code = with Console = edit stdout, Log = FakeLog.new(), Env = FakeEnv.new() { main() }
  expect code == 0
  expect stdout.out.utf8_lossy().lines() == [
    "length         5,214,674.901 m",
    "start heading  285.488246739",
    "final heading  234.747343163",
    "waypoint 0     49.873000000, -6.445000000",
    "waypoint 1     51.598547050, -24.761143154",
    "waypoint 2     50.367792161, -43.273912677",
    "waypoint 3     46.434336265, -59.908325086",
    "waypoint 4     40.450000000, -73.800000000",
  ]
}
