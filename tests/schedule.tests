// Which collection comes when, at the edges of the rules.

import moving_heap { Heap, Options }

// With a young area of 10 words, a new heap has doubled once it counts as more than 40.
test "collect_young_or_all goes by the heap's size, and leaves an owed collection owed" {
  var heap = Heap(Options { young_words: 10 })
  object = heap.allocate([])
  roots = List.filled_by(40, _ => heap.hold(object))
  heap.collect_young()
  for root in take roots { heap.release(root) }
  expect heap.collect_young_or_all().scope == :young and heap.used_words() == 1
  _ = heap.allocate([])
  expect heap.collections == 3 and heap.last_report?.scope == :full and heap.used_words() == 1
}

// The table objects count as 36, so the last object takes the heap to 40 or 41.
test "toward doubling, a table object counts as eight words more, and an empty Table as none" {
  var heap = Heap(Options { young_words: 10 })
  heap.pause_collecting()
  for _ in 0..1000 { _ = heap.new_table() }
  for _ in 0..4 { _ = heap.allocate_table() }
  field_count = each(3, 4)
  _ = heap.allocate_blank(field_count)
  report = heap.collect_young_or_all()
  expect report.scope == if field_count == 3 { :young } else { :full }
  expect report.freed_tables == 4 and heap.used_words() == 0
}

test "a table object's entry counts toward the next collection even if it's been removed" {
  var heap = Heap(Options { young_words: 10 })
  root = heap.hold(heap.allocate_table())
  heap.collect_all()
  (table, added) = (heap.resolve(root), each(10, 11))
  for _ in 0..added {
    heap.table_put(table, table, :nil)
    heap.table_remove(table, table)
  }

  _ = heap.allocate([])
  expect heap.collections == 1 + Int(added == 11) and heap.used_words() == 2
  if added == 11 { expect heap.last_report?.scope == :young }
}

// A limit of 256 words allows two early collections in a row.
test "young collections that are asked for use up the early ones" {
  var heap = Heap(Options { max_words: 256 })
  (asked, first_to_collect) = each((1, 128), (2, 257))
  for _ in 0..asked { heap.collect_young() }
  for _ in 1..first_to_collect { _ = heap.allocate([]) }
  expect heap.collections == asked
  _ = heap.allocate([])
  expect heap.collections == asked + 1
  expect heap.last_report?.scope == if asked == 1 { :young } else { :full }
}
