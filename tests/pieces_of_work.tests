// A root or a table for a piece of work keeps nothing alive once that has ended.

import moving_heap { Heap, HeapFull, KeyStrength, Object, Options, Root, Table }

// These two are all that a caller can write without catching the failure.
fn with_root<T: Owned, E>(
  edit heap: Heap,
  object: Object,
  work: fn(edit Heap, Root) -> T fails E,
) -> T fails E {
  root = heap.hold(object)
  outcome = work(edit heap, root)
  heap.release(root)
  outcome
}

fn with_table<T: Owned, E>(
  edit heap: Heap,
  keys: KeyStrength,
  work: fn(edit Heap, Table) -> T fails E,
) -> T fails E {
  table = heap.new_table(keys)
  outcome = work(edit heap, table)
  heap.release_table(table)
  outcome
}

// Adds objects to a list and to a table, and returns how many entries that has.
fn run_script(edit heap: Heap, count: Size) -> Size {
  with_table(edit heap, :strong, (outer, table) => {
    with_root(edit outer, outer.allocate([:nil]), (inner, list) => {
      for _ in 0..count {
        link = inner.allocate([:object(inner.resolve(list))])
        inner.set_root(list, link)
        inner.put(table, link, :nil)
      }

      inner.entry_count(table)
    })
  })
}

test "a script leaves nothing alive, whether it's refused or returns" {
  var heap = Heap(Options { max_words: 100_000 })
  pair = heap.hold(heap.allocate([:int(1), :int(2)]))
  hash = heap.identity_hash(heap.resolve(pair))
  if each(true, false) {
    expect run_script(edit heap, 100_000) fails HeapFull {
      requested_words: 2,
      live_words: 100_000,
      max_words: 100_000,
    }
  } else {
    expect run_script(edit heap, 10) == 10
  }

  heap.collect_all()
  expect heap.used_words() == 4 and heap.identity_hash(heap.resolve(pair)) == hash
  expect heap.allocate_blank(99_995) succeeds
}
