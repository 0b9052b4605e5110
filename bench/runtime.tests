import system { FakeStdout }

// They were recorded with its count toward doubling changed to take in entries and roots.
test "a smaller load gets the answers that the untuned package gave" {
  set_time_limit(120s)
  var stdout = FakeStdout.new()
  with Console = edit stdout { run(record_count: 20_000, steps: 300_000) }
  expect stdout.out.utf8_lossy().lines() == [
    "40 collections, and 468202 words in use",
    "26133 weak and 3970 strong entries",
    "195612 entries found, and hashes that add up to 762c64492ec302d8",
  ]
}
