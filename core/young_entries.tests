fn with_keys(count: u32, spacing: Size = 3) -> YoungEntries {
  var entries = YoungEntries()
  for number in 0..count { entries.add(1 + spacing * Int(number), number) }
  entries
}

test "there's a bucket for each listing, so that chains stay short" {
  entries = with_keys(each(5, 100, 5000))
  expect entries.buckets.size >= entries.listings.size
}

fn YoungEntries.longest_chain(self) -> Int {
  var lengths = List.filled(@buckets.size, 0)
  for listing in @listings { lengths[@bucket_of(listing.key)] += 1 }
  lengths.max() else panic("there's always a bucket")
}

// Among this many random keys, a chain of 12 comes less than once in ten million tries.
test "chains stay short, however far apart the keys are" {
  for spacing in 1..=3000 { expect with_keys(100, spacing).longest_chain() < 12 }
}

test "the buckets for a burst of keys are given up, so later repairs don't pay for them" {
  var entries = with_keys(5000)
  entries.clear()
  entries.add(1, 0)
  entries.clear()
  expect entries.buckets.size <= 8
}
