// Checks that a collection's time doesn't depend on what the heap once held and has let go.

import moving_heap { Heap, Scope }
import ../tests/helpers { collect }

// Looking at each thing that was let go would take hundreds of times as long.
const allowed_slowdown = 20

const burst_size = 300_000

// Each of these fills one of the heap's lists, indexes or maps.
type Burst =
  | roots
  | tables
  | table_objects
  | removed_keys
  | dead_keys
  | written_fields
  | hashed_objects

fn main() {
  var slowed = List<Text>()
  for burst in Burst.all {
    for scope in Scope.all {
      var heap = Heap()
      usual = fastest_pause(edit heap, scope)
      come_and_go(edit heap, burst)
      if fastest_pause(edit heap, scope) > usual * allowed_slowdown {
        slowed.push("{scope.name}: {burst.name}")
      }
    }
  }

  for line in slowed { Console.print(line) }
  if not slowed.is_empty() { panic("those collections are slowed by what's gone") }
}

// The last root or table is kept, so that the others aren't all at the end of a list.
fn come_and_go(edit heap: Heap, burst: Burst) {
  match burst {
    :roots => {
      roots = List.filled_by(burst_size, _ => heap.hold(heap.allocate([])))
      _ = heap.hold(heap.allocate([]))
      for root in take roots { heap.release(root) }
    }
    :tables => {
      tables = List.filled_by(burst_size, _ => heap.new_table())
      _ = heap.new_table()
      for table in take tables { heap.release_table(table) }
    }
    :table_objects => {
      root = heap.hold(heap.allocate_table())
      for _ in 0..burst_size {
        table = heap.allocate_table()
        heap.table_put(heap.resolve(root), table, :nil)
      }

      _ = heap.hold(heap.allocate_table())
      heap.release(root)
    }
    :removed_keys => {
      table = heap.new_table()
      for _ in 0..burst_size { heap.put(table, heap.allocate([]), :nil) }
      for _ in 1..burst_size { heap.remove(table, heap.entry_at(table, 0).0) }
    }
    :dead_keys => {
      (weak, strong) = (heap.new_table(:weak), heap.new_table())
      for _ in 0..burst_size {
        key = heap.allocate([])
        heap.put(weak, key, :object(key))
        heap.put(strong, key, :nil)
      }

      heap.release_table(strong)
    }
    :written_fields | :hashed_objects => {
      array = heap.hold(heap.allocate_blank(burst_size))
      for index in 0..burst_size {
        object = heap.allocate([])
        if burst is :hashed_objects { _ = heap.identity_hash(object) }
        heap.set_field(heap.resolve(array), index, :object(object))
      }

      heap.release(array)
    }
  }
}

// Taking the fastest of many leaves out whatever else the machine was doing. The new keys keep a
// young collection from being too quick to time.
fn fastest_pause(edit heap: Heap, scope: Scope) -> Duration {
  var fastest = 1h
  for _ in 0..50 {
    table = heap.new_table()
    for _ in 0..50 { heap.put(table, heap.allocate([]), :nil) }
    start = Clock.monotonic()
    collect(edit heap, scope)
    fastest = min(fastest, Clock.monotonic() - start)
    heap.release_table(table)
  }

  fastest
}
