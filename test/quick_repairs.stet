// Checks that a young collection's time depends on the keys that moved, and not on the rest. A
// report can't show that, since it only counts the entries that were meant to be visited.

import moving_heap { Heap }

// Looking at each old entry or table would take hundreds of times as long.
const allowed_slowdown = 20

fn main() {
  alone = fastest_pause(old_keys: 0, idle_tables: 0)
  if fastest_pause(old_keys: 1_000_000, idle_tables: 0) > alone * allowed_slowdown {
    panic("a repair is slowed by the keys that didn't move")
  }

  if fastest_pause(old_keys: 0, idle_tables: 50_000) > alone * allowed_slowdown {
    panic("a repair is slowed by the tables whose keys didn't move")
  }
}

// Taking the fastest of many leaves out whatever else the machine was doing.
fn fastest_pause(old_keys: Size, idle_tables: Size) -> Duration {
  var heap = Heap(), fastest = 1h
  table = heap.new_table()
  for _ in 0..old_keys { heap.put(table, heap.allocate([]), :nil) }
  for _ in 0..idle_tables {
    idle = heap.new_table()
    heap.put(idle, heap.allocate([]), :nil)
  }

  for _ in 0..200 {
    for _ in 0..50 { heap.put(table, heap.allocate([]), :nil) }
    start = Clock.monotonic()
    heap.collect_young()
    fastest = min(fastest, Clock.monotonic() - start)
    for _ in 0..50 { heap.remove(table, heap.entry_at(table, old_keys).0) }
  }

  fastest
}
