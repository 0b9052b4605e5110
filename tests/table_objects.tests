import moving_heap { Heap, HeapFull, KeyStrength, Options, Root, Scope }
import ./helpers { child, collect }

test "a table object has a kind and nil fields, and takes no more words than another object" {
  var heap = Heap(Options { young_words: each(0, 64) })
  (keys, field_count) = (each(KeyStrength.all), each(0, 2, 20))
  table = heap.allocate_table(keys, field_count, kind: 60_000)
  expect heap.is_table(table) and heap.key_strength(table) == keys
  expect heap.kind(table) == 60_000 and heap.field_count(table) == field_count
  expect heap.object_words(table) == 1 + field_count and heap.used_words() == 1 + field_count
  for index in 0..field_count { expect heap.field(table, index) == :nil }
}

test "a table object is still one after it moves, and its neighbors still aren't" {
  var heap = Heap(Options { young_words: each(0, 64) })
  _ = heap.allocate_table()
  holder = heap.hold(heap.allocate_blank(2))
  for index, keys in KeyStrength.all {
    table = heap.allocate_table(keys)
    heap.set_field(heap.resolve(holder), index, :object(table))
  }

  for scope in [each(Scope.all), each(Scope.all), :full] {
    collect(edit heap, scope)
    expect not heap.is_table(heap.resolve(holder))
    for index, keys in KeyStrength.all {
      expect heap.key_strength(child(heap, heap.resolve(holder), index)) == keys
    }
  }
}

test "an object that's made where a table object died isn't a table" {
  var heap = Heap()
  address = heap.allocate_table().address
  expect collect(edit heap, each(Scope.all)).freed_tables == 1
  object = heap.allocate([])
  expect object.address == address and heap.key_strength(object) is none
}

test "an old table object is freed only by a full collection" {
  var heap = Heap(Options { young_words: each(0, 64) })
  root = heap.hold(heap.allocate_table())
  heap.collect_young()
  heap.release(root)
  expect heap.collect_young().freed_tables == 0
  expect heap.collect_all().freed_tables == 1 and heap.used_words() == 0
}

test "a table object is refused at the limit, and leaves no table behind" {
  var heap = Heap(Options { max_words: 10 })
  root = heap.hold(heap.allocate_table(:strong, 9))
  expect heap.allocate_table() fails HeapFull { requested_words: 1, live_words: 10, max_words: 10 }
  heap.release(root)
  expect heap.collect_all().freed_tables == 1
}

test "a table object keeps its hash, its fields and its entries in order" {
  var heap = Heap()
  root = heap.hold(heap.allocate_table(:strong, 2, kind: 9))
  (hash, words) = (heap.identity_hash(heap.resolve(root)), heap.object_words(heap.resolve(root)))
  for number in 1..=3 {
    key = heap.allocate([], u16(number))
    heap.table_put(heap.resolve(root), key, :int(number))
  }

  heap.collect_young()
  heap.collect_all()
  table = heap.resolve(root)
  expect heap.identity_hash(table) == hash and heap.kind(table) == 9
  expect heap.field_count(table) == 2 and heap.object_words(table) == words + 1
  expect heap.field(table, 0) == :nil and heap.field(table, 1) == :nil
  expect heap.table_entry_count(table) == 3
  for position in 0..3 {
    (key, value) = heap.table_entry_at(table, position)
    expect heap.kind(key) == position + 1 and heap.object_words(key) == 1
    expect value == :int(position + 1) and heap.table_get(table, key) == value
  }

  (first, third) = (heap.table_entry_at(table, 0), heap.table_entry_at(table, 2))
  expect heap.table_remove(table, first.0) == :int(1)
  expect heap.table_entry_count(table) == 2 and heap.table_entry_at(table, 0) == third

  heap.release(root)
  report = heap.collect_all()
  expect report.freed_tables == 1 and report.dropped_entries == 0 and heap.used_words() == 0
  expect report.visited_entries == 0 and report.repaired_entries == 0
}

test "a cycle through a field and entries lives while it's held, and no longer" {
  var heap = Heap()
  (is_collected_first, scope) = each((true, Scope.full), (false, Scope.young))
  weak = heap.new_table(:weak)
  root = heap.hold(heap.allocate([:object(heap.allocate_table())]))
  (new_object, new_table) = (heap.resolve(root), child(heap, heap.resolve(root), 0))
  heap.table_put(new_table, new_object, :object(new_table))
  heap.table_put(new_table, new_table, :object(new_object))
  heap.put(weak, new_object, :int(1))
  if is_collected_first {
    for earlier in [Scope.young, Scope.full] {
      expect collect(edit heap, earlier).freed_tables == 0
      (object, table) = (heap.resolve(root), child(heap, heap.resolve(root), 0))
      expect heap.table_get(table, object) == :object(table)
      expect heap.table_get(table, table) == :object(object)
      expect heap.get(weak, object) == :int(1)
    }
  }

  heap.release(root)
  report = collect(edit heap, scope)
  expect report.freed_tables == 1 and report.dropped_entries == 1 and heap.used_words() == 0
}

// Returns roots for a weak table object and its one key. Nothing else refers to the key's value.
fn weak_entry(edit heap: Heap) -> (Root, Root) {
  table = heap.hold(heap.allocate_table(:weak))
  key = heap.hold(heap.allocate([]))
  value = heap.allocate([], kind: 5)
  heap.table_put(heap.resolve(table), heap.resolve(key), :object(value))
  (table, key)
}

test "a weak table object keeps a value while it and the key are both alive" {
  var heap = Heap()
  (table, key) = weak_entry(edit heap)
  expect heap.collect_all().dropped_entries == 0 and heap.used_words() == 3
  expect heap.table_get(heap.resolve(table), heap.resolve(key)) is some(:object(value))
    and heap.kind(value) == 5
}

test "a weak table object loses the entry of a dead key" {
  var heap = Heap()
  (table, key) = weak_entry(edit heap)
  heap.release(key)
  expect heap.collect_all().dropped_entries == 1
  expect heap.used_words() == heap.object_words(heap.resolve(table))
  expect heap.table_entry_count(heap.resolve(table)) == 0
}

test "a dead weak table object keeps no value alive for a live key" {
  var heap = Heap()
  (table, _) = weak_entry(edit heap)
  heap.release(table)
  report = heap.collect_all()
  expect report.freed_tables == 1 and report.dropped_entries == 0 and heap.used_words() == 1
}

test "an old table object keeps its young entries alive until a full collection" {
  var heap = Heap()
  root = heap.hold(heap.allocate_table())
  heap.collect_young()
  (key, value) = (heap.allocate([]), heap.allocate([]))
  heap.table_put(heap.release(root), key, :object(value))
  report = heap.collect_young()
  expect report.moved_words == 2 and report.repaired_entries == 1 and report.freed_tables == 0
  expect heap.collect_all().freed_tables == 1 and heap.used_words() == 0
}

test "a key that only a table object keeps alive keeps its value in a weak Table" {
  var heap = Heap()
  weak = heap.new_table(:weak)
  root = heap.hold(heap.allocate_table())
  (key, inner, leaf) = (heap.allocate([]), heap.allocate_table(), heap.allocate([]))
  heap.table_put(heap.resolve(root), key, :nil)
  heap.put(weak, key, :object(inner))
  heap.table_put(inner, leaf, :int(7))
  expect collect(edit heap, each(Scope.all)).moved_words == 4
  expect heap.get(weak, heap.table_entry_at(heap.resolve(root), 0).0) is some(:object(found))
    and heap.table_entry_at(found, 0).1 == :int(7)
}

test "a new table object shows none of a dead one's entries" {
  var heap = Heap()
  (key, dead) = (heap.hold(heap.allocate([])), heap.allocate_table())
  heap.table_put(dead, heap.resolve(key), :int(1))
  collect(edit heap, each(Scope.all))
  for keys in KeyStrength.all {
    table = heap.allocate_table(keys)
    expect heap.table_entry_count(table) == 0 and heap.table_get(table, heap.resolve(key)) is none
  }
}

// Returns a root for a table object that maps itself to an object of 500 fields.
fn hold_large_entry(edit heap: Heap) -> Root {
  root = heap.hold(heap.allocate_table())
  value = heap.allocate_blank(500)
  heap.table_put(heap.resolve(root), heap.resolve(root), :object(value))
  root
}

test "dead table objects never make the heap full, but a live one can" {
  set_time_limit(120s)
  var heap = Heap(Options { max_words: 1000 })
  for _ in 0..100_000 { heap.release(hold_large_entry(edit heap)) }
  root = hold_large_entry(edit heap)
  expect heap.allocate_blank(500) fails HeapFull {
    requested_words: 501,
    live_words: 502,
    max_words: 1000,
  }

  expect heap.table_get(heap.resolve(root), heap.resolve(root)) is some(:object(value))
    and heap.field_count(value) == 500
}
