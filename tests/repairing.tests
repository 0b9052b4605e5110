import moving_heap { Heap, Options, Root, Table }

// Adds new keys, whose values count up from 0.
fn add_keys(edit heap: Heap, table: Table, count: Size) -> List<Root> {
  List.filled_by(count, number => {
    key = heap.allocate([])
    heap.put(table, key, :int(number))
    heap.hold(key)
  })
}

fn expect_found(heap: Heap, table: Table, keys: [Root]) {
  for number, key in keys { expect heap.get(table, heap.resolve(key)) == :int(number) }
}

test "a young collection revisits only the entries whose keys moved" {
  var heap = Heap()
  table = heap.new_table()
  old_keys = add_keys(edit heap, table, 5000)
  expect heap.collect_young().repaired_entries == 5000

  young_keys = add_keys(edit heap, table, 3)
  report = heap.collect_young()
  expect report.visited_entries == 3 and report.repaired_entries == 3
  expect heap.collect_young().visited_entries == 0
  expect_found(heap, table, old_keys)
  expect_found(heap, table, young_keys)
}

test "a table's keys never grow, however often they move" {
  var heap = Heap(Options { young_words: 7 })
  table = heap.new_table()
  keys = add_keys(edit heap, table, 100)
  for _ in 0..3 {
    expect heap.collect_all().repaired_entries == 100 and heap.used_words() == 100
    expect_found(heap, table, keys)
  }
}

test "a new object at a key's former address doesn't find its entry" {
  var heap = Heap()
  table = heap.new_table()
  key = heap.allocate([])
  heap.put(table, key, :int(1))
  heap.collect_young()
  newcomer = heap.allocate([])
  expect newcomer.address == key.address and heap.get(table, newcomer) is none
}

test "a young value under an old key survives, and needs no repair" {
  var heap = Heap()
  table = heap.new_table()
  keys = add_keys(edit heap, table, 10)
  heap.collect_young()
  value = heap.allocate([:int(42)])
  heap.put(table, heap.resolve(keys[4]), :object(value))
  report = heap.collect_young()
  expect report.visited_entries == 1 and report.repaired_entries == 0
  expect heap.get(table, heap.resolve(keys[4])) is some(:object(found))
    and not heap.is_young(found)
    and heap.field(found, 0) == :int(42)
}

test "a loop over a table sees each entry once, even if it collects" {
  var heap = Heap()
  table = heap.new_table()
  keys = add_keys(edit heap, table, 20)
  for position in 0..heap.entry_count(table) {
    expect heap.entry_at(table, position) == (heap.resolve(keys[position]), :int(position))
    heap.collect_all()
  }
}

test "a table keeps its keys alive until it's released" {
  var heap = Heap()
  table = heap.new_table()
  for key in take add_keys(edit heap, table, 5) { heap.release(key) }
  expect heap.collect_all().moved_words == 5
  heap.release_table(table)
  expect heap.collect_all().moved_words == 0
}
