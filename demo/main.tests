import system { FakeLog, FakeStdout }

test "the demo shows a steady hash and a repair of one entry" {
  var stdout = FakeStdout.new()
  code = with Console = edit stdout, Log = FakeLog.new() { main() }
  expect code == 0
  expect stdout.out.utf8_lossy().lines() == [
    "A hashed object grows by a word when it next moves. Others never grow.",
    "  5692161d100b05e5: 3 words at 1; unhashed: 3 words at 4",
    "  5692161d100b05e5: 4 words at 262145; unhashed: 3 words at 262149",
    "  5692161d100b05e5: 4 words at 262149; unhashed: 3 words at 262153",
    "A table keyed by address is repaired only where its keys moved.",
    "  a new key: 3 words at 1",
    "  visited 1 of 100001 entries",
    "  the same key: 3 words at 562145, and it still finds line 100001",
    "  once the root and the table are released, 0 words are in use",
  ]
}
