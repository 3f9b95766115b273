import system { FakeLog, FakeStdout }

test "the demo tells the boiler's story" {
  var stdout = FakeStdout.new()
  code = with Console = edit stdout, Log = FakeLog.new() { main() }
  expect code == 0
  expect stdout.out.utf8_lossy().lines() == [
    "5s: high pressure and low water. In force: burner trip, close gas valve",
    "30s: reset blocked by low water and door open. In force: burner trip, close gas valve, horn",
    "45s: reset. In force: nothing",
    "100s: time passes. In force: burner trip, close gas valve",
    "110s: time passes. In force: burner trip, close gas valve, horn",
    "burner trip came on at 5s, by high pressure and low water",
    "close gas valve came on at 5s, by burner trip",
    "horn came on at 15s, by burner trip",
    "burner trip came on at 100s, by low water",
    "close gas valve came on at 100s, by burner trip",
    "horn came on at 110s, by burner trip",
  ]
}
