fn with_keys(count: u32) -> YoungEntries {
  var entries = YoungEntries()
  for number in 0..count { entries.add(1 + 3 * Int(number), number) }
  entries
}

test "there's a bucket for each listing, so that chains stay short" {
  entries = with_keys(each(5, 100, 5000))
  expect entries.buckets.size >= entries.listings.size
}

test "the buckets for a burst of keys are given up, so later repairs don't pay for them" {
  var entries = with_keys(5000)
  entries.clear()
  entries.add(1, 0)
  entries.clear()
  expect entries.buckets.size <= 8
}
