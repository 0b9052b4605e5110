// The heap's own lists mustn't grow with the number of calls.

test "a field is remembered once, however often it's written" {
  var heap = Heap(Options { young_words: 4 })
  large = heap.allocate_blank(4)
  young = heap.allocate([])
  for _ in 0..10 {
    heap.set_field(large, 0, :object(young))
    heap.set_field(large, 0, :nil)
  }

  expect heap.remembered_fields.places.size == 1
}

test "a steady turnover of roots and tables leaves nothing behind" {
  var heap = Heap(Options { young_words: 16 })
  for _ in 0..10 {
    root = heap.hold(heap.allocate([]))
    table = heap.new_table()
    expect root.slot == 0 and table.slot == 0
    heap.release(root)
    heap.release_table(table)
  }

  heap.collect_young()
  expect heap.remembered_roots.places.is_empty()
}
