// Counts the collections of a large heap that has little room left under its limit.

import moving_heap { Heap, HeapFull, Options, Root, WordCount }
import ../tests/helpers { item }

// Each takes two words.
const link_count = 5_000_000

const pair_count = 10_000_000

fn main() {
  check_young_garbage(10_200_000)
  check_young_garbage(10_010_000)
  check_old_garbage()
  check_exact_fit()
}

fn check_young_garbage(max_words: WordCount) {
  var heap = Heap(Options { max_words })
  _ = hold_list(edit heap)
  _ = make_pairs(edit heap, most_full: 2)
}

fn check_old_garbage() {
  var heap = Heap(Options { max_words: 10_000_100 })
  list = hold_list(edit heap)
  for _ in 0..link_count / 2 { heap.set_root(list, item(heap, list, 0)) }

  before = heap.collections
  if make_pairs(edit heap, most_full: 2) == 0 { panic("the old garbage was never collected") }
  if heap.collections - before > 100_000 { panic("tiny young collections went on for too long") }
}

fn check_exact_fit() {
  var heap = Heap(Options { max_words: 10_000_100 })
  _ = hold_list(edit heap)
  _ = heap.hold(heap.allocate_blank(99))
  _ = heap.allocate([]) catch failure {
    expected = HeapFull { requested_words: 1, live_words: 10_000_100, max_words: 10_000_100 }
    if failure != expected { panic("a refusal gave the wrong numbers") }
    return
  }

  panic("an allocation left the heap over its limit")
}

fn hold_list(edit heap: Heap) -> Root {
  var link = heap.allocate([:nil])
  for _ in 1..link_count { link = heap.allocate([:object(link)]) }
  list = heap.hold(link)
  heap.collect_all()
  list
}

// Makes pairs that die at once, and returns how many full collections they cause.
fn make_pairs(edit heap: Heap, most_full: Int) -> Int {
  var full = 0
  for _ in 0..pair_count {
    before = heap.collections
    _ = heap.allocate([:nil, :nil])
    if heap.collections != before and heap.last_report?.scope == :full { full += 1 }
    if full > most_full {
      panic("garbage that died young caused too many full collections")
    }
  }

  full
}
