// Allocations near the limit, where the hidden words that a collection adds make the difference.

import moving_heap { Heap, HeapFull, Options, Root }
import ./helpers { child }

type Key { root: Root, hash: u64 }

fn small_heap(max_words: u16) -> Heap { Heap(Options { young_words: 4, max_words }) }

// These leave a small heap's young area one word, and take six words once they've moved.
fn make_three_keys(edit heap: Heap) -> List<Key> {
  List.filled_by(3, _ => {
    object = heap.allocate([])
    Key { root: heap.hold(object), hash: heap.identity_hash(object) }
  })
}

fn expect_same_hashes(edit heap: Heap, keys: [Key]) {
  for key in keys {
    expect heap.identity_hash(heap.resolve(key.root)) == key.hash
  }
}

fn leave_one_old_word_of_garbage(edit heap: Heap) {
  root = heap.hold(heap.allocate([]))
  heap.collect_young()
  heap.release(root)
}

test "old garbage is freed to make room for hidden words" {
  var heap = small_heap(10)
  _ = heap.allocate_blank(4)
  keys = make_three_keys(edit heap)
  expect heap.allocate_blank(1) succeeds
  expect heap.used_words() == 8 and heap.collections == 1
  expect_same_hashes(edit heap, keys)
}

test "hidden words can fill the heap, until an old object is released" {
  var heap = small_heap(10)
  large = heap.hold(heap.allocate_blank(4))
  keys = make_three_keys(edit heap)
  expect heap.allocate_blank(1) fails HeapFull { requested_words: 2, live_words: 11, max_words: 10 }
  expect_same_hashes(edit heap, keys)

  heap.release(large)
  expect heap.allocate_blank(1) succeeds
  expect heap.used_words() == 8
  expect_same_hashes(edit heap, keys)
}

test "an exact fit beside hidden words is accepted" {
  var heap = small_heap(8)
  leave_one_old_word_of_garbage(edit heap)
  keys = make_three_keys(edit heap)
  expect heap.allocate_blank(1) succeeds
  expect heap.used_words() == 8
  expect_same_hashes(edit heap, keys)
}

test "a refusal counts hidden words as live, and no garbage" {
  var heap = small_heap(7)
  leave_one_old_word_of_garbage(edit heap)
  keys = make_three_keys(edit heap)
  expect heap.allocate_blank(1) fails HeapFull { requested_words: 2, live_words: 6, max_words: 7 }
  expect_same_hashes(edit heap, keys)
}

test "a dead weak key is freed to make room for hidden words, and live keys keep their entries" {
  var heap = small_heap(10)
  table = heap.new_table(:weak)
  heap.put(table, heap.allocate_blank(4), :int(0))
  keys = make_three_keys(edit heap)
  for at, key in keys { heap.put(table, heap.resolve(key.root), :int(at + 1)) }

  object = heap.allocate([:object(heap.resolve(keys[0].root))])
  expect heap.used_words() == 8 and child(heap, object, 0) == heap.resolve(keys[0].root)
  expect heap.entry_count(table) == 3
  for at, key in keys {
    expect heap.get(table, heap.resolve(key.root)) == :int(at + 1)
  }

  expect_same_hashes(edit heap, keys)
}

test "a young collection is enough if its hidden words are sure to fit" {
  var heap = small_heap(each(13, 1000))
  _ = heap.allocate_blank(4)
  keys = make_three_keys(edit heap)
  expect heap.allocate_blank(1) succeeds
  expect heap.collections == 1 and heap.last_report?.scope == :young
  expect heap.used_words() == 13
  expect_same_hashes(edit heap, keys)
}

test "far from the limit, hashes don't bring a full collection any sooner" {
  // With its last object, this heap has 13 words and 3 roots, which is the most before a full one
  // is due.
  var heap = small_heap(1000)
  _ = heap.allocate_blank(7)
  _ = make_three_keys(edit heap)
  expect heap.allocate_blank(1) succeeds
  expect heap.collections == 1 and heap.last_report?.scope == :young
}

test "an object that starts old needs no collection if it fits, whatever has been hashed" {
  var heap = small_heap(8)
  keys = make_three_keys(edit heap)
  expect heap.allocate_blank(4) succeeds
  expect heap.collections == 0 and heap.used_words() == 8
  expect_same_hashes(edit heap, keys)
}
