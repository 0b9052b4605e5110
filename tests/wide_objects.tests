// The collector treats an object by its size. It looks at a row of 8 fields at once, copies 12
// words in one piece, marks in blocks of 64 words and follows 512 fields in a batch.

import moving_heap { Heap, Object, Options, Root, Scope }
import ./helpers { child, collect }

// Makes an object in which each field is all that refers to a leaf, which holds the field's index.
fn hold_with_leaves(edit heap: Heap, field_count: Size) -> Root {
  root = heap.hold(heap.allocate_blank(field_count))
  for index in 0..field_count {
    leaf = heap.allocate([:int(index)])
    heap.set_field(heap.resolve(root), index, :object(leaf))
  }

  root
}

fn expect_leaves(heap: Heap, object: Object, field_count: Size) {
  expect heap.field_count(object) == field_count
  for index in 0..field_count {
    leaf = child(heap, object, index)
    expect not heap.is_young(leaf) and heap.field(leaf, 0) == :int(index)
  }
}

// Moves such an object three times, with a dead object of `padding` words before it.
fn check_moves(options: Options, padding: Size, field_count: Size, scope: Scope, is_hashed: Bool) {
  var heap = Heap(options)
  _ = heap.allocate_blank(padding - 1)
  root = hold_with_leaves(edit heap, field_count)
  hash = if is_hashed { some(heap.identity_hash(heap.resolve(root))) } else { none }
  collect(edit heap, scope)
  expect_leaves(heap, heap.resolve(root), field_count)
  for _ in 0..2 {
    expect heap.collect_all().moved_words == 1 + Int(is_hashed) + 3 * field_count
    expect_leaves(heap, heap.resolve(root), field_count)
    if hash is some(before) { expect heap.identity_hash(heap.resolve(root)) == before }
  }
}

test "an object of any size near a limit keeps all that its fields refer to" {
  field_count = each(8, 12, 64, 128, 512, 1024, 1536, 2048) + each(-2..=2)
  young_words = each(100, 8192)  // In the first, the larger objects start old.
  check_moves(Options { young_words }, 1, field_count, each(Scope.all), each(false, true))
}

test "an object keeps its fields wherever in a block it starts and ends" {
  field_count = each(0, 1, 8, 9, 11, 12, 62, 63, 64, 129)
  is_hashed = each(false, true)
  for padding in 1..=64 {
    check_moves(Options { young_words: 512 }, padding, field_count, :young, is_hashed)
  }
}

test "wide objects that are linked by their last fields all survive" {
  var heap = Heap(Options { young_words: 8192 })
  field_count = each(513, 1025)
  var object = heap.allocate([:int(7)])
  for _ in 0..5 {
    outer = heap.allocate_blank(field_count)
    heap.set_field(outer, field_count - 1, :object(object))
    object = outer
  }

  root = heap.hold(object)
  expect collect(edit heap, each(Scope.all)).moved_words == 2 + 5 * (1 + field_count)
  object = heap.resolve(root)
  for _ in 0..5 { object = child(heap, object, field_count - 1) }
  expect heap.field(object, 0) == :int(7)
}

test "a blank object is all nil, whatever was there before, and leaves its neighbors alone" {
  var heap = Heap(Options { young_words: 32 })
  elder = heap.hold(heap.allocate(List.filled(31, :int(-1))))
  heap.collect_young()

  // The old area starts where the young one ends, so the last of these are right beside it.
  field_count = each(0..=12)
  blanks = List.filled_by(32 / (1 + field_count), _ => heap.allocate_blank(field_count))
  for blank in blanks {
    expect heap.field_count(blank) == field_count
    for index in 0..field_count { expect heap.field(blank, index) == :nil }
  }

  expect heap.field_count(heap.resolve(elder)) == 31
  for index in 0..31 { expect heap.field(heap.resolve(elder), index) == :int(-1) }
}
