import moving_heap { Heap, HeapFull, KeyStrength, Options, Scope }
import ./helpers { child, collect }

test "a table object has a kind and nil fields, and takes no more words than another object" {
  var heap = Heap(Options { young_words: each(0, 64) })
  (keys, field_count) = (each(KeyStrength.all), each(0, 2, 20))
  table = heap.allocate_table(keys, field_count, kind: 60_000)
  expect heap.is_table(table) and heap.key_strength(table) == keys
  expect heap.kind(table) == 60_000 and heap.field_count(table) == field_count
  expect heap.object_words(table) == 1 + field_count and heap.used_words() == 1 + field_count
  for index in 0..field_count { expect heap.field(table, index) == :nil }
}

test "a table object is still one after it moves, and its neighbors still aren't" {
  var heap = Heap(Options { young_words: each(0, 64) })
  _ = heap.allocate_table()
  holder = heap.hold(heap.allocate_blank(2))
  for index, keys in KeyStrength.all {
    table = heap.allocate_table(keys)
    heap.set_field(heap.resolve(holder), index, :object(table))
  }

  for scope in [each(Scope.all), each(Scope.all), :full] {
    collect(edit heap, scope)
    expect not heap.is_table(heap.resolve(holder))
    for index, keys in KeyStrength.all {
      expect heap.key_strength(child(heap, heap.resolve(holder), index)) == keys
    }
  }
}

test "an object that's made where a table object died isn't a table" {
  var heap = Heap()
  address = heap.allocate_table().address
  expect collect(edit heap, each(Scope.all)).freed_tables == 1
  object = heap.allocate([])
  expect object.address == address and heap.key_strength(object) is none
}

test "an old table object is freed only by a full collection" {
  var heap = Heap(Options { young_words: each(0, 64) })
  root = heap.hold(heap.allocate_table())
  heap.collect_young()
  heap.release(root)
  expect heap.collect_young().freed_tables == 0
  expect heap.collect_all().freed_tables == 1 and heap.used_words() == 0
}

test "a table object is refused at the limit, and leaves no table behind" {
  var heap = Heap(Options { max_words: 10 })
  root = heap.hold(heap.allocate_table(:strong, 9))
  expect heap.allocate_table() fails HeapFull { requested_words: 1, live_words: 10, max_words: 10 }
  heap.release(root)
  expect heap.collect_all().freed_tables == 1
}
