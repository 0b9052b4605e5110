test "an object holds its kind and its fields" (kind: u16, number: SmallInt) {
  var heap = Heap(Options { young_words: 16 })
  leaf = heap.allocate([])
  object = heap.allocate([:int(number), :nil, :object(leaf)], kind)
  expect heap.kind(object) == kind and heap.field_count(object) == 3
  expect heap.field(object, 0) == :int(number)
  expect heap.field(object, 1) == :nil
  expect heap.field(object, 2) == :object(leaf)
}

test "writing a field leaves the others alone" {
  var heap = Heap()
  object = heap.allocate_blank(3)
  heap.set_field(object, 1, :int(-7))
  expect List.filled_by(3, index => heap.field(object, index)) == [:nil, :int(-7), :nil]
}

test "an object costs one word more than its fields" {
  var heap = Heap()
  field_count = each(0, 1, 9)
  object = heap.allocate_blank(field_count)
  expect heap.object_words(object) == field_count + 1 and heap.used_words() == field_count + 1
}

test "an object that's too large for the young area starts old" {
  var heap = Heap(Options { young_words: 8 })
  field_count = each(7, 8)
  object = heap.allocate_blank(field_count)
  expect heap.is_young(object) == (field_count == 7)
}

test "a steady turnover of objects, small or large, needs no more memory" {
  var heap = Heap(Options { young_words: 16 })
  root = heap.hold(heap.allocate([]))
  field_count = each(7, 31)
  for _ in 0..5000 { heap.set_root(root, heap.allocate_blank(field_count)) }
  expect heap.memory.size <= 400
}

// Replaces the objects of an array in turn, and hashes each when it's old. Only one in `stride` is
// replaced, so the rest grow where there's no garbage to slide over. The array has `extras` more
// roots, and is a key in that many tables.
fn check_memory(young_words: Size, count: Size, field_count: Size, stride: Size, extras: Size = 0) {
  var heap = Heap(Options { young_words })
  array = heap.hold(heap.allocate_blank(count))
  for _ in 0..extras {
    _ = heap.hold(heap.resolve(array))
    table = heap.new_table()
    heap.put(table, heap.resolve(array), :nil)
  }

  most_live = 1
    + 2 * extras
    + count
    + count * (1 + field_count)
    + count / if stride == 1 { 2 } else { 1 }
  for step in 0..20 * count {
    object = heap.allocate_blank(field_count)
    if step < count or step % stride == 0 {
      heap.set_field(heap.resolve(array), step % count, :object(object))
    }

    if heap.field(heap.resolve(array), (step + count / 2) % count) is :object(elder) {
      _ = heap.identity_hash(elder)
    }
  }

  expect heap.memory.size <= most_live * 7 / 2 + 8 * young_words
}

test "hashing old objects doesn't take the memory past three and a half times what's live" {
  check_memory(each(16, 100), each(1000, 1400), each(0, 2, 9), each(1, 2))
}

test "the memory stays within that bound if entries and roots count as live" {
  check_memory(16, 1000, each(0, 9), each(1, 2), extras: each(500, 3000))
}

test "a field is remembered once, however often it's written" {
  var heap = Heap(Options { young_words: 4 })
  large = heap.allocate_blank(4)
  young = heap.allocate([])
  for _ in 0..10 {
    heap.set_field(large, 0, :object(young))
    heap.set_field(large, 0, :nil)
  }

  expect heap.remembered_fields.places.size == 1
}

test "a steady turnover of roots and tables leaves nothing behind" {
  var heap = Heap(Options { young_words: 16 })
  for _ in 0..10 {
    root = heap.hold(heap.allocate([]))
    table = heap.new_table()
    expect root.slot == 0 and table.slot == 0
    heap.release(root)
    heap.release_table(table)
  }

  heap.collect_young()
  expect heap.remembered_roots.places.is_empty()
}

test "full collections slide the old area in place, except to get room below it" {
  var heap = Heap(Options { young_words: 64 }), in_place = 0
  root = heap.hold(heap.allocate([]))
  for _ in 0..10_000 {
    heap.set_root(root, heap.allocate([:object(heap.resolve(root))]))
  }

  for _ in 0..30 {
    start = heap.old_area.start
    heap.collect_all()
    in_place += Int(heap.old_area.start < start)
  }

  expect in_place >= 29
}
