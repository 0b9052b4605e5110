// Makes and drops many table objects without asking for a collection, and checks that the process
// stays small.

import moving_heap { Heap, Root }
import ../tests/helpers { hold_keys, item }
import ./process_size

const key_count = 1000
const ring_size = 100
const most_bytes = 200_000_000

// All but the first store each table in a ring, which keeps many for long enough to become old.
type Load = dropped | kept | emptied | dead_keys

type World { heap: Heap, keys: Root, ring: Root }

fn main() {
  for load in Load.all {
    var world = World()
    for step in 0..if load is :dropped | :kept { 50_000 } else { 10_000 } {
      world.take_step(load, step)
      process_size.check_below(most_bytes)
    }

    if load is :kept { world.check_ring() }
  }

  check_empty_tables()
}

// Each of these takes one word of the heap, and becomes old before it dies.
fn check_empty_tables() {
  var heap = Heap()
  ring = heap.hold(heap.allocate_blank(50_000))
  for step in 0..4_000_000 {
    table = heap.allocate_table()
    heap.set_field(heap.resolve(ring), step % 50_000, :object(table))
    if step % 1000 == 0 { process_size.check_below(most_bytes) }
  }
}

fn World.new() -> World {
  var heap = Heap()
  keys = hold_keys(edit heap, key_count)
  ring = heap.hold(heap.allocate_blank(ring_size))
  heap.collect_young()
  World { heap, keys, ring }
}

fn World.take_step(edit self, load: Load, step: Int) {
  table = @heap.allocate_table(if load is :dead_keys { :weak } else { :strong })
  if load is not :dropped {
    @heap.set_field(@heap.resolve(@ring), step % ring_size, :object(table))
  }

  for at in 0..key_count {
    if load is :dead_keys {
      key = @heap.allocate([])
      @heap.table_put(item(@heap, @ring, step % ring_size), key, :int(at))
    } else {
      @heap.table_put(table, item(@heap, @keys, at), :int(at))
    }
  }

  if load is :emptied {
    for at in 0..key_count { @heap.table_remove(table, item(@heap, @keys, at)) }
  }
}

fn World.check_ring(self) {
  for place in 0..ring_size {
    table = item(@heap, @ring, place)
    if @heap.table_entry_count(table) != key_count { panic("a live table lost entries") }
    for at in 0..key_count {
      if @heap.table_get(table, item(@heap, @keys, at)) != :int(at) {
        panic("a key lost its entry")
      }
    }
  }
}
