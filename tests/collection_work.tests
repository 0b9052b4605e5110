// What collections cost over a long run, whatever rule decides when they're due.

import moving_heap { Heap, Options, Root }
import random

type YoungWords = Int where 32 <= it <= 5000
type LiveWords = Int where 2000 <= it <= 10_000
type FieldCount = Int where 0 <= it <= 20

// Returns a root for an old object that leaves this many words under the limit.
fn nearly_full_heap(young_words: YoungWords, live_words: LiveWords, spare: Size) -> (Heap, Root) {
  var heap = Heap(Options { young_words, max_words: live_words + spare })
  root = heap.hold(heap.allocate_blank(live_words - 1))
  heap.collect_all()
  (heap, root)
}

// The words that were moved by any collection since the heap had run this many.
fn moved_since(heap: Heap, collections: Int) -> Int {
  if heap.collections > collections and heap.last_report is some(report) {
    report.moved_words
  } else {
    0
  }
}

test "near the limit, garbage that dies young costs no more moves than it took words" (
  young_words: YoungWords,
  live_words: LiveWords,
  most_fields: FieldCount,
  is_hashed: Bool,
  seed: u32,
) {
  var rng = random.new(seed), allocated = 0, moved = 0
  (made, _) = nearly_full_heap(young_words, live_words, spare: rng.between(500, 1000))
  var heap = made
  while allocated < 5 * live_words {
    before = heap.collections
    object = heap.allocate_blank(rng.below(most_fields + 1))
    if is_hashed { _ = heap.identity_hash(object) }
    allocated += heap.object_words(object)
    moved += moved_since(heap, before)
  }

  expect moved <= allocated
}

test "old garbage is freed before long, however little room it leaves" (
  young_words: YoungWords,
  live_words: LiveWords,
  field_count: FieldCount,
  seed: u32,
) {
  var rng = random.new(seed)
  (made, root) = nearly_full_heap(young_words, live_words, spare: rng.below(young_words))
  var heap = made
  heap.release(root)
  max_words = live_words + young_words
  while heap.used_words() >= live_words {
    _ = heap.allocate_blank(field_count)
    expect heap.collections <= 3 + max_words / 100
  }
}
