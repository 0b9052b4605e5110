// Counts the full collections of a heap that has few objects, but large tables or many roots.

import moving_heap { Heap, Options, Root }
import ../tests/helpers { hold_keys, item }

const key_count = 1000
const ring_size = 1000
const pair_count = 10_000_000

type World { heap: Heap, keys: Root, ring: Root }
data Outcome { full_collections: Int = 0, most_used_words: Int = 0 }

fn main() {
  check_tables()
  check_roots()
}

fn check_tables() {
  var world = World()
  tables = List.filled_by(100, _ => world.heap.new_table())
  for number, table in tables {
    for at in 0..key_count {
      world.heap.put(table, item(world.heap, world.keys, at), :int(number * key_count + at))
    }
  }

  if world.make_pairs().full_collections > 200 { panic("entries caused needless full collections") }
  for number, table in tables {
    for at in 0..key_count {
      if world.heap.get(table, item(world.heap, world.keys, at)) != :int(number * key_count + at) {
        panic("a key lost its entry")
      }
    }
  }

  for table in take tables { world.heap.release_table(table) }
  world.check_is_small_again()
}

fn check_roots() {
  var world = World()
  roots = List.filled_by(
    1000 * key_count,
    at => world.heap.hold(item(world.heap, world.keys, at % key_count)),
  )
  if world.make_pairs().full_collections > 30 { panic("roots caused needless full collections") }
  for root in take roots { world.heap.release(root) }
  world.check_is_small_again()
}

fn World.new() -> World {
  var heap = Heap(Options { young_words: 4096 })
  keys = hold_keys(edit heap, key_count)
  ring = heap.hold(heap.allocate_blank(ring_size))
  World { heap, keys, ring }
}

// The ring keeps each pair for long enough that most become old garbage.
fn World.make_pairs(edit self) -> Outcome {
  var outcome = Outcome {}
  for step in 0..pair_count {
    before = @heap.collections
    pair = @heap.allocate([:nil, :nil])
    @heap.set_field(@heap.resolve(@ring), step % ring_size, :object(pair))
    outcome.full_collections += Int(
      @heap.collections != before and @heap.last_report?.scope == :full
    )
    outcome.most_used_words = max(outcome.most_used_words, @heap.used_words())
  }

  outcome
}

fn World.check_is_small_again(edit self) {
  @heap.collect_all()
  if @make_pairs().most_used_words >= 40_000 { panic("what was released still lets garbage stay") }
}
