// Making an object, and reading it back.

import moving_heap { Heap, Options, SmallInt }

test "an object holds its kind and its fields" (kind: u16, number: SmallInt) {
  var heap = Heap(Options { young_words: 16 })
  leaf = heap.allocate([])
  object = heap.allocate([:int(number), :nil, :object(leaf)], kind)
  expect heap.kind(object) == kind and heap.field_count(object) == 3
  expect heap.field(object, 0) == :int(number)
  expect heap.field(object, 1) == :nil
  expect heap.field(object, 2) == :object(leaf)
}

test "writing a field leaves the others alone" {
  var heap = Heap()
  object = heap.allocate_blank(3)
  heap.set_field(object, 1, :int(-7))
  expect List.filled_by(3, index => heap.field(object, index)) == [:nil, :int(-7), :nil]
}

test "an object costs one word more than its fields" {
  var heap = Heap()
  field_count = each(0, 1, 9)
  object = heap.allocate_blank(field_count)
  expect heap.object_words(object) == field_count + 1 and heap.used_words() == field_count + 1
}

test "an object that's too large for the young area starts old" {
  var heap = Heap(Options { young_words: 8 })
  field_count = each(7, 8)
  object = heap.allocate_blank(field_count)
  expect heap.is_young(object) == (field_count == 7)
}
