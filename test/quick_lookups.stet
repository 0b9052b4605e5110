// Checks that a lookup's time doesn't depend on the keys that a table used to have.

import moving_heap { Heap, Object, Table }
import random

// The table that was once large misses the cache more often, which costs a few times at most.
const allowed_slowdown = 20

const pool_size = 300_000
const peak = 163_848
const kept = 3000

// A cache is trimmed from its peak, and then drops its oldest key for each one that it adds.
fn main() {
  var heap = Heap()
  keys = shuffled_old_objects(edit heap)
  (cache, fresh) = (heap.new_table(), heap.new_table())
  for key in keys[..peak] { heap.put(cache, key, :nil) }
  for key in keys[..peak - kept] { heap.remove(cache, key) }
  for key in keys[..kept] { heap.put(fresh, key, :nil) }

  usual = fastest_lookups(heap, fresh)
  for next in peak..3_000_000 {
    heap.put(cache, keys[next % pool_size], :nil)
    heap.remove(cache, keys[(next - kept) % pool_size])
    if next % 50_000 == 0 and fastest_lookups(heap, cache) > usual * allowed_slowdown {
      panic("a lookup is slowed by the keys that were removed")
    }
  }
}

fn shuffled_old_objects(edit heap: Heap) -> List<Object> {
  var rng = random.new(1)
  holder = heap.new_table()
  for _ in 0..pool_size { heap.put(holder, heap.allocate_blank(rng.below(6)), :nil) }
  heap.collect_all()
  var objects = List.filled_by(pool_size, position => heap.entry_at(holder, position).0)
  rng.shuffle(edit objects)
  objects
}

// Taking the fastest of several leaves out whatever else the machine was doing.
fn fastest_lookups(heap: Heap, table: Table) -> Duration {
  keys = List.filled_by(kept, position => heap.entry_at(table, position).0)
  var fastest = 1h
  for _ in 0..20 {
    start = Clock.monotonic()
    if keys.any(key => heap.get(table, key) is none) { panic("a key lost its entry") }
    fastest = min(fastest, Clock.monotonic() - start)
  }

  fastest
}
