// Checks that a young collection's time depends on the keys that moved, and not on the rest. A
// report can't show that, since it only counts the entries that were meant to be visited.

import moving_heap { Heap, KeyStrength }

// Looking at each old entry or table would take hundreds of times as long.
const allowed_slowdown = 20

fn main() {
  alone = fastest_pause(old_keys: 0, idle_tables: 0)
  if fastest_pause(old_keys: 1_000_000, idle_tables: 0) > alone * allowed_slowdown {
    panic("a repair is slowed by the keys that didn't move")
  }

  if fastest_pause(old_keys: 0, idle_tables: 50_000) > alone * allowed_slowdown {
    panic("a repair is slowed by the tables whose keys didn't move")
  }

  table_object_alone = fastest_table_object_pause(old_keys: 0, idle_tables: 0)
  if fastest_table_object_pause(old_keys: 1_000_000, idle_tables: 0)
      > table_object_alone * allowed_slowdown {
    panic("a repair is slowed by a table object's keys that didn't move")
  }

  if fastest_table_object_pause(old_keys: 0, idle_tables: 50_000)
      > table_object_alone * allowed_slowdown {
    panic("a young collection is slowed by old table objects")
  }
}

// Taking the fastest of many leaves out whatever else the machine was doing.
fn fastest_pause(old_keys: Size, idle_tables: Size) -> Duration {
  var heap = Heap(), fastest = 1h
  table = heap.new_table()
  for _ in 0..old_keys { heap.put(table, heap.allocate([]), :nil) }
  for _ in 0..idle_tables {
    idle = heap.new_table()
    heap.put(idle, heap.allocate([]), :nil)
  }

  for _ in 0..200 {
    for _ in 0..50 { heap.put(table, heap.allocate([]), :nil) }
    start = Clock.monotonic()
    heap.collect_young()
    fastest = min(fastest, Clock.monotonic() - start)
    for _ in 0..50 { heap.remove(table, heap.entry_at(table, old_keys).0) }
  }

  fastest
}

// Each idle table is a key of the one that's held. A new table object moves in each collection too.
fn fastest_table_object_pause(old_keys: Size, idle_tables: Size) -> Duration {
  var heap = Heap(), fastest = 1h
  root = heap.hold(heap.allocate_table())
  for number in 0..old_keys + idle_tables {
    key = if number < old_keys {
      heap.allocate([])
    } else {
      heap.allocate_table(KeyStrength.all[number % 2])
    }

    heap.table_put(heap.resolve(root), key, :nil)
    if heap.is_table(key) { heap.table_put(key, key, :nil) }
  }

  for _ in 0..200 {
    for number in 0..50 {
      key = if number == 0 { heap.allocate_table() } else { heap.allocate([]) }
      heap.table_put(heap.resolve(root), key, :nil)
    }

    start = Clock.monotonic()
    heap.collect_young()
    fastest = min(fastest, Clock.monotonic() - start)
    table = heap.resolve(root)
    for _ in 0..50 {
      heap.table_remove(table, heap.table_entry_at(table, old_keys + idle_tables).0)
    }
  }

  fastest
}
