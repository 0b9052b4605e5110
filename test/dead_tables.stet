// Makes and drops many table objects without asking for a collection, and checks that the dead ones
// are freed in time.

import moving_heap { Heap, Object, Root }

const key_count = 1000
const ring_size = 100

// With its share of an index, an entry takes under 100 bytes, so this many take under 200 MB.
const most_entries = 2_000_000

type World { heap: Heap, keys: Root, ring: Root, unfreed_tables: Int = 0 }

fn main() {
  for uses_ring in [false, true] {
    var world = World()
    for step in 0..50_000 {
      table = world.full_table()
      if uses_ring {
        world.heap.set_field(world.heap.resolve(world.ring), step % ring_size, :object(table))
      }

      if world.unfreed_tables * key_count > most_entries { panic("dead tables piled up") }
    }

    if uses_ring { world.check_ring() }
  }
}

fn World.new() -> World {
  var heap = Heap()
  keys = heap.hold(heap.allocate_blank(key_count))
  for at in 0..key_count {
    key = heap.allocate([])
    heap.set_field(heap.resolve(keys), at, :object(key))
  }

  ring = heap.hold(heap.allocate_blank(ring_size))
  heap.collect_young()
  World { heap, keys, ring }
}

fn World.full_table(edit self) -> Object {
  before = @heap.collections
  table = @heap.allocate_table()
  @unfreed_tables += 1
  if @heap.collections != before and @heap.last_report is some(report) {
    @unfreed_tables -= report.freed_tables
  }

  for at in 0..key_count { @heap.table_put(table, @item(@keys, at), :int(at)) }
  table
}

fn World.check_ring(self) {
  for place in 0..ring_size {
    table = @item(@ring, place)
    if @heap.table_entry_count(table) != key_count { panic("a live table lost entries") }
    for at in 0..key_count {
      if @heap.table_get(table, @item(@keys, at)) != :int(at) { panic("a key lost its entry") }
    }
  }
}

fn World.item(self, array: Root, at: Int) -> Object {
  :object(item) = @heap.field(@heap.resolve(array), at) else panic("an object was lost")
  item
}
