import ./moving_heap

// The proofs only cover calls that return, so this shows that these do.
test "the rules that are proved hold when they're run" {
  options = Options { young_words: each(0, 4, 64), max_words: 40 }
  event: Event = each(
    :collect(:young),
    :collect(:full),
    :collect_young_or_all,
    :allocate([1, 2]),
    :allocate_blank(50),
    :allocate_table(:weak, 4),
  )
  var heap = Heap(options)
  if each(false, true) { heap.pause_collecting() }
  key = heap.hold(heap.allocate([:nil]))
  value = heap.hold(heap.allocate([]))
  table = heap.new_table(each(:strong, :weak))
  expect keeps_its_hash(edit heap, key, event)
  expect finds_its_entry(edit heap, table, key, value, event)
  expect gains_no_entry(edit heap, table, key, event)
  table_object = heap.hold(heap.allocate_table(each(:strong, :weak)))
  expect finds_its_entry_in_a_table_object(edit heap, table_object, key, value, event)
  expect gains_no_entry_in_a_table_object(edit heap, table_object, key, event)
  expect new_table_object_has_no_entry(edit heap, :weak, key)
  expect keeps_its_sort(edit heap, key, event) and keeps_its_sort(edit heap, table_object, event)
  expect keeps_its_field(edit heap, key, 0, 7, event)
  expect shares_no_hash(options, event)
  heap.pause_collecting()
  expect stays_put_during_a_pause(edit heap, key, 5)
}
