// Has one table, whose owner is at address 1. Its keys are at the addresses from 2 up.
fn one_table(key_count: Size) -> TableObjects {
  var objects = TableObjects(1000)
  objects.add(1, :weak)
  for key in 2..2 + key_count { objects.put(0, key, word.nil) }
  objects
}

test "a table shrinks a few times as it's emptied, and never has much spare memory" {
  var objects = one_table(900), shrinks = 0
  for key in 2..902 {
    peak = objects.peaks[0]
    _ = objects.remove(0, key)
    shrinks += Int(objects.peaks[0] < peak)
    expect objects.peaks[0] <= 4 * (objects.tables.entry_count + 1)
  }

  expect shrinks <= 5
}
