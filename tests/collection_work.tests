// What collections cost over a long run, whatever rule decides when they're due.

import moving_heap { Heap, KeyStrength, Options, Root }
import random

type YoungWords = Int where 32 <= it <= 5000
type LiveWords = Int where 2000 <= it <= 10_000
type FieldCount = Int where 0 <= it <= 20
type TableCount = Int where 0 <= it <= 20
type RootCount = Int where 0 <= it <= 3000

// Returns a root for an old object that leaves this many words under the limit.
fn nearly_full_heap(young_words: YoungWords, live_words: LiveWords, spare: Size) -> (Heap, Root) {
  var heap = Heap(Options { young_words, max_words: live_words + spare })
  root = heap.hold(heap.allocate_blank(live_words - 1))
  heap.collect_all()
  (heap, root)
}

// The words that were moved by any collection since the heap had run this many.
fn moved_since(heap: Heap, collections: Int) -> Int {
  if heap.collections > collections and heap.last_report is some(report) {
    report.moved_words
  } else {
    0
  }
}

test "near the limit, garbage that dies young costs no more moves than it took words" (
  young_words: YoungWords,
  live_words: LiveWords,
  most_fields: FieldCount,
  is_hashed: Bool,
  seed: u32,
) {
  var rng = random.new(seed), allocated = 0, moved = 0
  (made, _) = nearly_full_heap(young_words, live_words, spare: rng.between(500, 1000))
  var heap = made
  while allocated < 5 * live_words {
    before = heap.collections
    object = heap.allocate_blank(rng.below(most_fields + 1))
    if is_hashed { _ = heap.identity_hash(object) }
    allocated += heap.object_words(object)
    moved += moved_since(heap, before)
  }

  expect moved <= allocated
}

test "old garbage is freed before long, however little room it leaves" (
  young_words: YoungWords,
  live_words: LiveWords,
  field_count: FieldCount,
  seed: u32,
) {
  var rng = random.new(seed)
  (made, root) = nearly_full_heap(young_words, live_words, spare: rng.below(young_words))
  var heap = made
  heap.release(root)
  max_words = live_words + young_words
  while heap.used_words() >= live_words {
    _ = heap.allocate_blank(field_count)
    expect heap.collections <= 3 + max_words / 100
  }
}

test "collections go through a few words, entries and roots for each word that's allocated" (
  table_count: TableCount,
  strength: KeyStrength,
  root_count: RootCount,
  field_count: FieldCount,
) {
  var heap = Heap(Options { young_words: 16 }), allocated = 0, work = 0
  keys = List.filled_by(100, _ => heap.hold(heap.allocate([])))
  for _ in 0..root_count { _ = heap.hold(heap.resolve(keys[0])) }
  for _ in 0..table_count {
    table = heap.new_table(strength)
    for key in keys { heap.put(table, heap.resolve(key), :nil) }
  }

  newest = heap.hold(heap.allocate([]))
  while allocated < 20_000 {
    before = heap.collections
    heap.set_root(newest, heap.allocate_blank(field_count))
    allocated += 1 + field_count
    if heap.collections > before and heap.last_report is some(report) {
      work += report.moved_words + report.visited_entries
      if report.scope is :full { work += keys.size + root_count }
    }
  }

  expect work <= 3 * allocated
}

// Only a full collection shows that an old weak key is dead, so its entries mustn't put that off.
test "dead weak keys and their entries stay in proportion to what's live" (
  table_count: TableCount,
) {
  (young_words, ring_size) = (16, 50)
  var heap = Heap(Options { young_words })
  ring = heap.hold(heap.allocate_blank(ring_size))
  tables = List.filled_by(table_count, _ => heap.new_table(:weak))
  live = 2 + ring_size * (2 + table_count)
  for step in 0..2000 {
    key = heap.allocate([])
    heap.set_field(heap.resolve(ring), step % ring_size, :object(key))
    for table in tables { heap.put(table, key, :nil) }
    size = heap.used_words() + tables.sum(table => heap.entry_count(table))
    expect size <= 2 * live + young_words * (5 + table_count)
  }
}
