// Checks that a collection's time doesn't depend on what the heap once held and has let go.

import moving_heap { Heap }

// Looking at each thing that was let go would take hundreds of times as long.
const allowed_slowdown = 20

const burst_size = 300_000

type Burst = roots | tables

fn main() {
  var slowed = List<Text>()
  for burst in Burst.all {
    var heap = Heap()
    usual = fastest_pause(edit heap)
    come_and_go(edit heap, burst)
    if fastest_pause(edit heap) > usual * allowed_slowdown { slowed.push("full: {burst.name}") }
  }

  for line in slowed { Console.print(line) }
  if not slowed.is_empty() { panic("those collections are slowed by what's gone") }
}

// The last root or table is kept, so that the others aren't all at the end of a list.
fn come_and_go(edit heap: Heap, burst: Burst) {
  match burst {
    :roots => {
      roots = List.filled_by(burst_size, _ => heap.hold(heap.allocate([])))
      _ = heap.hold(heap.allocate([]))
      for root in take roots { heap.release(root) }
    }
    :tables => {
      tables = List.filled_by(burst_size, _ => heap.new_table())
      _ = heap.new_table()
      for table in take tables { heap.release_table(table) }
    }
  }
}

// Taking the fastest of many leaves out whatever else the machine was doing.
fn fastest_pause(edit heap: Heap) -> Duration {
  var fastest = 1h
  for _ in 0..50 {
    start = Clock.monotonic()
    heap.collect_all()
    fastest = min(fastest, Clock.monotonic() - start)
  }

  fastest
}
