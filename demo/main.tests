import system { FakeEnv, FakeLog, FakeStdout }

// Returns the exit code, and what was printed.
fn run(arguments: Str) -> (u8, Text) {
  var stdout = FakeStdout.new()
  env = FakeEnv { arguments: arguments.words().map(word => "{word}") }
  code = with Console = edit stdout, Log = FakeLog.new(), Env = take env { main() }
  (code, stdout.out.utf8_lossy())
}

test "the demo prints the leg in README.md" {
  (code, printed) = run("")
  expect code == 0
  expect printed.lines() == [
    "length         5,214,674.901 m",
    "start heading  285.488246739",
    "final heading  234.747343163",
    "leg's reach    40.450000000 to 51.609504902",
    "waypoint 0     49.873000000, -6.445000000",
    "waypoint 1     51.598547050, -24.761143154",
    "waypoint 2     50.367792161, -43.273912677",
    "waypoint 3     46.434336265, -59.908325086",
    "waypoint 4     40.450000000, -73.800000000",
  ]
}

test "the demo prints the passage in README.md" {
  (code, printed) = run("34.9 140 48.5 -124.8 north 50")
  expect code == 0
  expect printed.lines() == [
    "length         7,613,314.849 m",
    "start heading  51.667551217",
    "final heading  104.033512761",
    "leg's reach    34.900000000 to 54.235148785",
    "joins limit    50.000000000, -165.918757309",
    "leaves limit   50.000000000, -143.254652542",
    "first stretch  4,638,001.668 m",
    "along limit    1,624,920.072 m",
    "last stretch   1,350,393.109 m",
    "waypoint 0     34.900000000, 140.000000000",
    "waypoint 1     44.165689270, 158.722833810",
    "waypoint 2     49.424847072, -177.422927294",
    "waypoint 3     50.000000000, -150.966902921",
    "waypoint 4     48.500000000, -124.800000000",
  ]
}

test "a limit may be southern, and changes nothing if the leg is within it" {
  expect run("-32 115.5 -34.5 18.5 south -40").1.starts_with("length         8,703,697.603 m\n")
  expect run("-32 115.5 -34.5 18.5 south -50") == run("-32 115.5 -34.5 18.5")
}

test "arguments that make no sense are refused" {
  arguments = each("1 2 3", "1 2 3 4 5", "1 2 3 4 east 5", "1 2 3 4 north x", "1 2 3 4 north 5 6")
  expect run(arguments) == (2, "")
}

test "a limit that's past the pole, or that an end is beyond, is refused" {
  expect run(each("1 2 3 4 north 91", "1 2 3 4 north 2")) == (1, "")
}
