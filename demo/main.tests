import system { FakeLog, FakeStdout }

test "the demo prints the small map and a route down the hill" {
  var stdout = FakeStdout.new()
  code = with Console = edit stdout, Log = FakeLog.new() { main() }
  expect code == 0
  expect stdout.out.utf8_lossy().lines() == [
    "gate to bridge: 900 m of dirt, up 30 m",
    "bridge to summit: 250 m of steps, up 105 m",
    "fork is 500 m along edge 0",
    "bench is 20 m along a trimmed spur",
    "1150 m from summit: ridge, bridge, fork, oak, gate",
  ]
}
