// Tables and their entries are outside the heap, so they have to bring collections of their own.

import moving_heap { Heap, KeyStrength, Object, Options, Root, Scope }
import random
import ./helpers { collect, hold_keys, item }

fn hold_old_keys(edit heap: Heap, count: Size) -> Root {
  keys = hold_keys(edit heap, count)
  heap.collect_all()
  keys
}

fn fill(edit heap: Heap, table: Object, keys: Root, count: Size) {
  for at in 0..count { heap.table_put(table, item(heap, keys, at), :int(at)) }
}

// The two tables count as 16 entries.
test "any allocation collects once table objects have gained more than young_words entries" {
  var heap = Heap(Options { young_words: 32 })
  keys = hold_old_keys(edit heap, 20)
  (before, added) = (heap.collections, each(16, 17))
  (first, second) = (heap.allocate_table(), heap.allocate_table(:weak))
  fill(edit heap, first, keys, 10)
  fill(edit heap, second, keys, added - 10)
  expect heap.collections == before
  way = each(0..4)
  _ = match way {
    0 => heap.allocate([])
    1 => heap.allocate_blank(1)
    2 => heap.allocate_table()
    else => heap.allocate_blank(32)  // This starts old.
  }

  expect heap.collections == before + Int(added > 16)
  if added > 16 { expect heap.last_report?.freed_tables == 2 }
  _ = heap.allocate([])
  expect heap.collections == before + Int(added > 16 or way == 2)
}

test "replaced values, a Table's entries and those from before a collection aren't counted" {
  var heap = Heap(Options { young_words: 16 })
  keys = hold_old_keys(edit heap, 20)
  (root, by_hand) = (heap.hold(heap.allocate_table()), heap.new_table())
  fill(edit heap, heap.resolve(root), keys, 20)
  heap.collect_young()
  before = heap.collections
  fill(edit heap, heap.resolve(root), keys, 20)
  for at in 0..20 { heap.put(by_hand, item(heap, keys, at), :nil) }
  _ = heap.allocate([])
  expect heap.collections == before
}

// A young collection would grow the hashed object, and leave no room beside the old garbage.
test "the collection that entries bring is a full one if a young one might leave no room" {
  var heap = Heap(Options { young_words: 8, max_words: 35 })
  keys = hold_old_keys(edit heap, 9)
  garbage = heap.hold(heap.allocate_blank(5))
  heap.collect_all()
  heap.release(garbage)
  table = heap.hold(heap.allocate_table())
  _ = heap.identity_hash(heap.resolve(table))
  fill(edit heap, heap.resolve(table), keys, 9)
  expect heap.used_words() + 9 == 35
  _ = heap.allocate_blank(8)
  expect heap.last_report?.scope == :full and heap.used_words() == 30
}

// The table object shrinks as it empties, which mustn't show in any answer.
test "a table object that loses most of its entries keeps the positions that a Table has" (
  seed: u32,
) {
  var heap = Heap(), rng = random.new(seed)
  (root, by_hand) = (heap.hold(heap.allocate_table(:weak)), heap.new_table(:weak))
  held = heap.hold(heap.allocate_blank(20))
  for _ in 0..4 {
    for number in 0..rng.below(150) {
      key = heap.allocate([])
      heap.table_put(heap.resolve(root), key, :int(number))
      heap.put(by_hand, key, :int(number))
      if rng.below(4) == 0 {
        heap.set_field(heap.resolve(held), rng.below(20), :object(key))
      }
    }

    for _ in 0..rng.below(heap.entry_count(by_hand) + 1) {
      key = heap.entry_at(by_hand, rng.below(heap.entry_count(by_hand))).0
      expect heap.table_remove(heap.resolve(root), key) == heap.remove(by_hand, key)
    }

    collect(edit heap, Scope.all[rng.below(2)])
    table = heap.resolve(root)
    expect heap.table_entry_count(table) == heap.entry_count(by_hand)
    for position in 0..heap.entry_count(by_hand) {
      (key, value) = heap.entry_at(by_hand, position)
      expect heap.table_entry_at(table, position) == (key, value)
      expect heap.table_get(table, key) == value
    }
  }
}

type YoungWords = Int where 0 <= it <= 1000
type Shape { keys: KeyStrength, field_count: Few, entry_count: Few }
type Shapes = List<Shape> where 1 <= it.size <= 4
type Few = Int where 0 <= it <= 5

// A table object takes about as much memory outside the heap as eight entries do.
test "whatever their size, dead young table objects outweigh the young area by at most one table" (
  young_words: YoungWords,
  shapes: Shapes,
) {
  var heap = Heap(Options { young_words }), dead_weight = 0
  keys = hold_old_keys(edit heap, 5)
  for number in 0..600 {
    (shape, before) = (shapes[number % shapes.size], heap.collections)
    table = heap.allocate_table(shape.keys, shape.field_count)
    if heap.collections > before { dead_weight = 0 }
    expect dead_weight <= young_words
    fill(edit heap, table, keys, shape.entry_count)
    dead_weight += 8 + shape.entry_count
  }
}
