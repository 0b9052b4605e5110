import moving_heap { Heap, Scope }
import ./helpers { child, collect }

test "a dead key's entry is dropped, and a live key's stays" {
  var heap = Heap()
  table = heap.new_table(:weak)
  dead = heap.allocate([])
  live = heap.hold(heap.allocate([]))
  heap.put(table, dead, :int(1))
  heap.put(table, heap.resolve(live), :int(2))
  report = collect(edit heap, each(Scope.all))
  expect report.dropped_entries == 1 and report.repaired_entries == 1
  expect heap.entry_count(table) == 1 and heap.get(table, heap.resolve(live)) == :int(2)

  newcomer = heap.allocate([])
  expect newcomer.address == dead.address and heap.get(table, newcomer) is none
}

test "a value that refers to its own key doesn't keep it alive" {
  var heap = Heap()
  table = heap.new_table(:weak)
  key = heap.allocate([])
  value = heap.allocate([:object(key)])
  heap.put(table, key, :object(value))
  collect(edit heap, each(Scope.all))
  expect heap.entry_count(table) == 0 and heap.used_words() == 0
}

test "a long chain of entries lives from its first live key onward, in either order" {
  var heap = Heap()
  table = heap.new_table(:weak)
  var keys = List.filled_by(50_001, _ => heap.allocate([]))
  for key in keys { heap.put(table, key, :nil) }
  if each(false, true) { keys.reverse() }
  for at in 1..keys.size { heap.put(table, keys[at - 1], :object(keys[at])) }
  root = heap.hold(keys[10_000])
  expect collect(edit heap, each(Scope.all)).dropped_entries == 10_000

  var key = heap.resolve(root), links = 0
  while heap.get(table, key) is some(:object(next)) {
    key = next
    links += 1
  }

  expect links == 40_000
}

test "a key that's reached late keeps its kind, any hash, and its values in several tables" {
  var heap = Heap()
  tables = List.filled_by(3, _ => heap.new_table(:weak))
  key = heap.allocate([], 7)
  hash = if each(false, true) { some(heap.identity_hash(key)) } else { none }
  for number, table in tables {
    value = heap.allocate([:int(number)])
    heap.put(table, key, :object(value))
  }

  holder = heap.hold(heap.allocate([:object(key)]))
  collect(edit heap, each(Scope.all))
  moved = child(heap, heap.resolve(holder), 0)
  expect heap.kind(moved) == 7
  if hash is some(before) { expect heap.identity_hash(moved) == before }
  for number, table in tables {
    expect heap.get(table, moved) is some(:object(value)) and heap.field(value, 0) == :int(number)
  }
}
