import random

// A search that finds nothing goes on to the first bucket with a vacancy, and no other search goes
// further. Random keys that fill an index to its capacity take about two buckets.
const allowed_search = 6

type Peak = Int where 2000 <= it <= 20_000
type Percent = Int where 1 <= it <= 100

fn KeyIndex.mean_search(self) -> Int {
  var total = 0, length = 0
  for lap in 0..2 {
    for bucket in reverse @buckets {
      length = if bucket.has_vacancy() { 1 } else { length + 1 }
      total += lap * length
    }
  }

  total.ceil_div(@buckets.size)
}

test "searches stay short, however many keys have come and gone" (
  peak: Peak,
  kept: Percent,
  seed: u32,
) {
  var rng = random.new(seed), index = KeyIndex(), keys = Deque<Address>()
  index.reset(peak * 2 / 3)
  for step in 0..10 * peak {
    // A table would rebuild its index here.
    if keys.size >= index.capacity and step >= peak { break }
    key: Address = step * 1000 + rng.below(1000)
    index.add(key, 0, word.nil)
    keys.push_back(key)
    while step >= peak - 1 and keys.size > peak * kept / 100 {
      oldest = keys.pop_front() else panic("there are keys to spare")
      index.remove(index.find(oldest, _ => true) else panic("a key was lost"), proof_only(oldest))
    }

    if step % 1000 == 0 { expect index.mean_search() <= allowed_search }
  }

  expect index.mean_search() <= allowed_search
}

fn evenly_spaced(spacing: Size, count: Size) -> KeyIndex {
  var index = KeyIndex()
  index.reset(count * 2 / 3)
  for number in 0..count { index.add(1 + number * spacing, 0, word.nil) }
  index
}

test "the keys of a row of equal records don't crowd together" {
  (spacing, count) = each((1008, 32_358), (10_946, 9582))
  expect evenly_spaced(spacing, count).mean_search() <= allowed_search
}

test "searches stay short, however far apart the keys are" {
  for spacing in 1..=3000 {
    expect evenly_spaced(spacing, 1000).mean_search() <= allowed_search
  }
}
