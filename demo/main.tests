import system { FakeLog, FakeStdout }

test "only the second filing is a duplicate" {
  var stdout = FakeStdout.new()
  code = with Console = edit stdout, Log = FakeLog.new() { main() }
  expect code == 0
  expect stdout.out.utf8_lossy().lines() == [
    "Filing 1 (56 bytes, 56 canonical) is new",
    "Filing 2 (72 bytes, 56 canonical) repeats filing 1",
    "Filing 3 (64 bytes, 64 canonical) is new",
  ]
}
