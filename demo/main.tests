import system { FakeLog, FakeStdout }

test "the station keeps its salt" {
  var stdout = FakeStdout.new()
  code = with Console = edit stdout, Log = FakeLog.new() { main() }
  expect code == 0
  lines = stdout.out.utf8_lossy().lines().map(line => "{line}")
  for stage in ["Measured", "In the model", "After 10,000 round trips"] {
    expect lines.has("{stage}: 1,234,672 g")
  }

  expect lines.last_items(2) == [
    "On a deeper mooring: 1,157,134 g",
    "That conversion left out 77538 from depths 0 to 500, and had nothing for depths 4000 to 4500.",
  ]
}
