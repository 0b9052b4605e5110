// While a heap is paused, it uses more memory in place of collecting.

import moving_heap { Heap, HeapFull, Object, Options, Scope }
import ./helpers { child, collect }

// The ways to make an object.
type Way = given | blank | table

fn make(edit heap: Heap, way: Way, field_count: Size) -> ignorable Object {
  match way {
    :given => heap.allocate(List.filled(field_count, :int(7)))
    :blank => heap.allocate_blank(field_count)
    :table => heap.allocate_table(:strong, field_count)
  }
}

fn paused_heap(options: Options) -> Heap {
  var heap = Heap(options)
  heap.pause_collecting()
  heap
}

test "during a pause, an object starts old only if it doesn't fit in the rest of the young area" {
  var heap = paused_heap(Options { young_words: 10 })
  way = each(Way.given, Way.blank)
  objects = [2, 2, 2, 2, 2, 0].map(field_count => make(edit heap, way, field_count))
  expect heap.collections == 0 and heap.used_words() == 16
  expect objects.map(object => heap.is_young(object)) == [true, true, true, false, false, true]
  heap.resume_collecting()
  expect heap.collections == 0
  make(edit heap, way, 0)
  expect heap.collections == 1 and heap.last_report?.scope == :young
  expect heap.last_report?.moved_words == 0 and heap.used_words() == 7
}

test "a heap that doubles during a pause runs a full collection after it" {
  var heap = paused_heap(Options { young_words: 10 })
  for at in 0..100 { make(edit heap, Way.all[at % 3], 2) }
  expect heap.collections == 0 and heap.used_words() == 300
  heap.resume_collecting()
  make(edit heap, :given, 2)
  expect heap.collections == 1 and heap.last_report?.scope == :full
  expect heap.last_report?.freed_tables == 33 and heap.used_words() == 3
}

test "a heap is paused until each pause has been resumed" {
  var heap = Heap(Options { young_words: 10 })
  expect not heap.is_paused()
  heap.pause_collecting()
  heap.pause_collecting()
  heap.resume_collecting()
  expect heap.is_paused()
  for _ in 0..100 { make(edit heap, :given, 2) }
  heap.resume_collecting()
  expect not heap.is_paused() and heap.collections == 0
}

test "a collection that's asked for does what it always does, and leaves the heap paused" {
  var heap = paused_heap(Options { young_words: 4 })
  inner = heap.allocate_blank(3)
  outer = heap.allocate([:object(inner)])
  expect heap.is_young(inner) and not heap.is_young(outer)
  hashes = (heap.identity_hash(inner), heap.identity_hash(outer))
  table = heap.new_table(:weak)
  heap.put(table, inner, :int(1))
  heap.put(table, outer, :int(2))
  root = heap.hold(outer)
  for (scope, moved_words, repaired_entries) in [(Scope.young, 5, 1), (Scope.full, 8, 2)] {
    report = collect(edit heap, scope)
    expect report.moved_words == moved_words and report.grown_objects == 1
    expect report.repaired_entries == repaired_entries and heap.is_paused()
    moved_outer = heap.resolve(root)
    moved_inner = child(heap, moved_outer, 0)
    expect (heap.identity_hash(moved_inner), heap.identity_hash(moved_outer)) == hashes
    expect heap.get(table, moved_inner) == :int(1) and heap.get(table, moved_outer) == :int(2)
  }
}

test "entries that are added during a pause bring a collection only after it" {
  var heap = Heap(Options { young_words: 10 })
  table = heap.hold(heap.allocate_table(:strong))
  keys = List.filled_by(11, _ => heap.hold(heap.allocate([])))
  heap.collect_all()
  before = heap.collections
  heap.pause_collecting()
  for at, key in keys {
    heap.table_put(heap.resolve(table), heap.resolve(key), :int(at))
  }

  // An object that starts old mustn't make the heap forget the entries.
  (way, field_count) = (each(Way.all), each(0, 10))
  object = make(edit heap, way, field_count)
  expect heap.collections == before and heap.is_young(object) == (field_count == 0)
  heap.resume_collecting()
  make(edit heap, way, 0)
  expect heap.collections == before + 1 and heap.last_report?.scope == :young
  for at, key in keys {
    expect heap.table_get(heap.resolve(table), heap.resolve(key)) == :int(at)
  }
}

test "garbage from a pause never makes the heap say that it's full" {
  var heap = paused_heap(Options { young_words: each(0, 10, 100), max_words: 30 })
  way = each(Way.all)
  for _ in 0..10 { make(edit heap, way, 2) }
  expect heap.collections == 0 and heap.used_words() == 30
  make(edit heap, way, 0)
  expect heap.collections == 1 and heap.last_report?.scope == :full
  expect heap.used_words() == 1 and heap.is_paused()
}

test "a paused heap refuses what its live objects leave no room for" {
  var heap = paused_heap(Options { young_words: each(0, 10, 100), max_words: 30 })
  way = each(Way.all)
  root = heap.hold(make(edit heap, way, 19))
  hash = heap.identity_hash(heap.resolve(root))
  make(edit heap, way, 4)
  expect make(edit heap, way, 9) fails HeapFull {
    requested_words: 10,
    live_words: 21,
    max_words: 30,
  }

  expect heap.is_paused() and heap.identity_hash(heap.resolve(root)) == hash
  make(edit heap, way, 8)
  expect heap.collections == 1 and heap.used_words() == 30
}

test "a paused heap doesn't collect early, or leave room for hidden words" {
  var heap = paused_heap(Options { young_words: each(100, 2000), max_words: 1024 })
  way = each(Way.all)
  for _ in 0..512 { _ = heap.identity_hash(make(edit heap, way, 1)) }
  expect heap.collections == 0 and heap.used_words() == 1024
}

// With a young area of 10 words, a new heap has doubled once it has more than 40.
test "if the heap has doubled when a pause ends, the next allocation outside one runs a full one" {
  var heap = paused_heap(Options { young_words: 10 })
  (way, field_count) = (each(Way.given, Way.blank), each(20, 38, 39, 100))
  make(edit heap, way, field_count)
  heap.resume_collecting()
  heap.pause_collecting()
  object = make(edit heap, way, 0)
  heap.resume_collecting()
  expect heap.collections == 0 and heap.is_young(object)
  make(edit heap, way, 0)
  if field_count >= 39 {
    expect heap.collections == 1 and heap.last_report?.scope == :full and heap.used_words() == 1
  } else {
    expect heap.collections == 0 and heap.used_words() == field_count + 3
  }
}

test "table objects that are made during a pause bring a collection only after it" {
  var heap = paused_heap(Options { young_words: 80 })
  count = each(10, 11, 20)
  for _ in 0..count { make(edit heap, :table, 0) }
  heap.resume_collecting()
  expect heap.collections == 0
  make(edit heap, each(Way.all), 0)
  expect heap.collections == Int(count > 10)
  if count > 10 { expect heap.last_report?.freed_tables == count }
}
