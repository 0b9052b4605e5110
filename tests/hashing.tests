import moving_heap { Heap, Options, Scope }
import ./helpers { child, collect }

type Event = hash | collect(Scope)

test "in any order of events, a hash stays the same, and only a move after it adds a word" {
  var heap = Heap(Options { young_words: 4 })
  field_count = each(0, 2, 4)  // The last starts old.
  root = heap.hold(heap.allocate_blank(field_count))
  var hashes = Set<u64>(), has_grown = false
  for _ in 0..5 {
    address = heap.resolve(root).address
    match each(Event.hash, :collect(:young), :collect(:full)) {
      :hash => hashes.add(heap.identity_hash(heap.resolve(root)))
      :collect(scope) => collect(edit heap, scope)
    }

    object = heap.resolve(root)
    if hashes.size > 0 and object.address != address { has_grown = true }
    expect hashes.size <= 1
    expect heap.used_words() == 1 + field_count + Int(has_grown)
    expect heap.field_count(object) == field_count
  }
}

test "there's room even if every object doubles in size" {
  var heap = Heap(Options { young_words: 100 })
  roots = List.filled_by(100, _ => heap.hold(heap.allocate([])))
  hashes = roots.map(root => heap.identity_hash(heap.resolve(root)))
  expect heap.collections == 0 and heap.used_words() == 100

  report = collect(edit heap, each(Scope.all))
  expect report.reserved_words == 200 and report.moved_words == 200 and report.grown_objects == 100
  expect roots.map(root => heap.identity_hash(heap.resolve(root))) == hashes
}

test "hashing an object costs its neighbors nothing" {
  var heap = Heap()
  root = heap.hold(heap.allocate([:object(heap.allocate([:int(1)]))]))
  _ = heap.identity_hash(heap.resolve(root))
  expect heap.collect_young().grown_objects == 1
  neighbor = child(heap, heap.resolve(root), 0)
  expect heap.object_words(neighbor) == 2 and heap.field(neighbor, 0) == :int(1)
}

test "objects that are born at one address spread over a table's buckets" {
  var heap = Heap(Options { young_words: 1 })
  var hashes = Set<u64>(), low_buckets = [0; 16], high_buckets = [0; 16]
  for _ in 0..1600 {
    hash = heap.identity_hash(heap.allocate([]))
    hashes.add(hash)
    low_buckets[Int(hash % 16)] += 1
    high_buckets[Int(hash >> 60)] += 1
  }

  expect hashes.size == 1600
  expect low_buckets.all(count => 60 <= count <= 140)
  expect high_buckets.all(count => 60 <= count <= 140)
}

test "old objects that grow all move, even if the garbage is all below them" {
  var heap = Heap(Options { young_words: 64 })
  garbage = heap.hold(heap.allocate_blank(each(0..12)))
  roots = List.filled_by(3, _ => heap.hold(heap.allocate([])))
  heap.collect_young()
  heap.release(garbage)
  for root in roots { _ = heap.identity_hash(heap.resolve(root)) }
  addresses = roots.map(root => heap.resolve(root).address)
  expect heap.collect_all().grown_objects == 3
  for at, root in roots { expect heap.resolve(root).address != addresses[at] }
}

test "old objects that grow don't overwrite their neighbors, however little garbage is between" {
  var heap = Heap(Options { young_words: 16 }), hashes = Map<Int, u64>()
  roots = List.filled_by(500, number => heap.hold(heap.allocate([:int(number)])))
  batch = each(1, 7, 15, 100)
  for round in 0..5 {
    for number in round * batch..(round + 1) * batch {
      hashes[number] = heap.identity_hash(heap.resolve(roots[number]))
    }

    addresses = roots.map(root => heap.resolve(root).address)
    expect heap.collect_all().grown_objects == batch
    for number, root in roots {
      object = heap.resolve(root)
      expect object.address != addresses[number] and heap.field(object, 0) == :int(number)
      if hashes.get(number) is some(hash) { expect heap.identity_hash(object) == hash }
    }
  }
}
