import moving_heap { Heap, Options, Scope, Value }
import ./helpers { child, collect }

test "a collection moves what's held, and frees the rest" {
  var heap = Heap()
  _ = heap.allocate_blank(10)
  before = heap.allocate([:int(7)], 3)
  root = heap.hold(before)
  expect heap.collect_all().moved_words == 2 and heap.used_words() == 2

  after = heap.release(root)
  expect after.address != before.address and not heap.is_young(after)
  expect heap.kind(after) == 3 and heap.field(after, 0) == :int(7)
  heap.collect_all()
  expect heap.used_words() == 0
}

test "an object has its kind, by whatever way it's reached" {
  var heap = Heap()
  kind: u16 = each(0, 1, 16_382, 16_383, 16_384, 65_535)
  object = heap.allocate([], kind)
  holder = heap.hold(heap.allocate([:object(object)]))
  root = heap.hold(object)
  table = heap.new_table()
  heap.put(table, object, :object(object))
  for _ in 0..2 {
    found = heap.resolve(root)
    expect heap.kind(found) == kind and child(heap, heap.resolve(holder), 0) == found
    expect heap.entry_at(table, 0) == (found, :object(found))
    heap.collect_all()
  }
}

test "cycles and shared objects keep their shape" {
  var heap = Heap()
  inner = heap.allocate([:nil])
  root = heap.hold(heap.allocate([:object(inner), :object(inner)]))
  heap.set_field(inner, 0, :object(heap.resolve(root)))
  for _ in 0..3 {
    heap.collect_all()
    outer = heap.resolve(root)
    expect child(heap, outer, 0) == child(heap, outer, 1)
    expect child(heap, child(heap, outer, 0), 0) == outer
  }
}

test "the fields of a new object survive the collection that makes room for it" {
  var heap = Heap(Options { young_words: 16 })
  var list = heap.allocate([])
  for number in 0..500 { list = heap.allocate([:int(number), :object(list)]) }
  expect heap.collections >= 99
  for number in reverse 0..500 {
    expect heap.field(list, 0) == :int(number)
    list = child(heap, list, 1)
  }
}

test "an integer that looks like an address keeps nothing alive" {
  var heap = Heap()
  address = heap.allocate([]).address
  root = heap.hold(heap.allocate([:int(address)]))
  heap.collect_all()
  expect heap.used_words() == 2 and heap.field(heap.resolve(root), 0) == :int(address)
}

test "a young collection leaves old objects where they are" {
  var heap = Heap()
  elder = heap.hold(heap.allocate([]))
  heap.collect_young()
  address = heap.resolve(elder).address
  newcomer = heap.hold(heap.allocate([:nil]))
  expect heap.collect_young().moved_words == 2
  expect heap.resolve(elder).address == address and not heap.is_young(heap.resolve(newcomer))
}

test "a young object that only an old one refers to survives, time after time" {
  var heap = Heap()
  root = heap.hold(heap.allocate_blank(1))
  heap.collect_young()
  scope = each(Scope.all)
  for number in 0..3 {
    // The field is remembered, but holds an integer by the time of the collection.
    discarded = heap.allocate([])
    heap.set_field(heap.resolve(root), 0, :object(discarded))
    heap.set_field(heap.resolve(root), 0, :int(9))
    collect(edit heap, scope)
    expect heap.field(heap.resolve(root), 0) == :int(9)

    young = heap.allocate([:int(number)])
    heap.set_field(heap.resolve(root), 0, :object(young))
    expect heap.collect_young().moved_words == 2
    expect heap.field(child(heap, heap.resolve(root), 0), 0) == :int(number)
  }
}

test "an object that starts old keeps its young fields alive" {
  var heap = Heap(Options { young_words: 4 })
  young = heap.allocate([:int(5)])
  root = heap.hold(heap.allocate([:nil, :nil, :nil, :object(young)]))
  expect heap.collect_young().moved_words == 2
  expect heap.field(child(heap, heap.resolve(root), 3), 0) == :int(5)
}

test "an object that starts old in reused memory keeps its young fields alive" {
  var heap = Heap(Options { young_words: 8 })
  for _ in 0..4 {
    root = heap.hold(heap.allocate([]))
    _ = heap.identity_hash(heap.resolve(root))
    heap.collect_young()
    heap.release(root)
  }

  // The old area moves away and back, to where those objects left their headers and hashes.
  heap.collect_all()
  heap.collect_all()
  young = heap.allocate([:int(5)])
  root = heap.hold(heap.allocate(List.filled(8, Value.object(young))))
  heap.collect_young()
  for index in 0..8 {
    expect not heap.is_young(child(heap, heap.resolve(root), index))
  }
}

test "a growing heap is collected in full only as often as it doubles" {
  var heap = Heap(Options { young_words: 16 }), full_collections = Set<Int>()
  var list = heap.allocate([])
  while heap.used_words() < 16 << 10 {
    list = heap.allocate([:object(list)])
    if heap.last_report?.scope == :full { full_collections.add(heap.collections) }
  }

  expect 1 <= full_collections.size <= 10
}
