// A caller's mistake has to panic, since carrying on would corrupt the heap.

import moving_heap { Heap, HeapId, Object, Options, Root, Table, Value }
import runtime
import sim
import tasks

const stale_message = "an Object was used after a collection"
const other_heap_message = "an Object, Root or Table of another heap was used"

fn panic_message(action: fn()) -> Text? {
  sim.allow_panics(1)
  tasks.isolated(action) catch _ { return runtime.last_stop()?.message }
  none
}

// Every way to hand an Object to the package, directly or inside another value.
type Use =
  | kind
  | field_count
  | object_words
  | is_young
  | read_field
  | write_field
  | store
  | allocate
  | allocate_old
  | allocate_too_large
  | hold
  | with_root
  | set_root
  | hash
  | get
  | put
  | put_value
  | remove
  | compare_left
  | compare_right
  | compare_values
  | search_list

// Every way to hand it a Root, and a Table.
type RootUse = resolve | set_root | release
type TableUse = get | put | remove | entry_count | entry_at | release_table

// `fresh` stands in for any other object that the call takes.
fn use_object(edit heap: Heap, use: Use, object: Object, fresh: Object) {
  table = heap.new_table()
  match use {
    :kind => _ = heap.kind(object)
    :field_count => _ = heap.field_count(object)
    :object_words => _ = heap.object_words(object)
    :is_young => _ = heap.is_young(object)
    :read_field => _ = heap.field(object, 0)
    :write_field => heap.set_field(object, 0, :nil)
    :store => heap.set_field(fresh, 0, :object(object))
    :allocate => _ = heap.allocate([:object(object)])
    :allocate_old => _ = heap.allocate(List.filled(16, Value.object(object)))
    :allocate_too_large => _ = heap.allocate(List.filled(100, Value.object(object))) catch _ {}
    :hold => _ = heap.hold(object)
    :with_root => heap.with_root(object, (_, _) => {})
    :set_root => heap.set_root(heap.hold(fresh), object)
    :hash => _ = heap.identity_hash(object)
    :get => _ = heap.get(table, object)
    :put => heap.put(table, object, :nil)
    :put_value => heap.put(table, fresh, :object(object))
    :remove => heap.remove(table, object)
    :compare_left => _ = object == fresh
    :compare_right => _ = fresh != object
    :compare_values => _ = Value.object(object) == :object(fresh)
    :search_list => _ = [object].has(fresh)
  }
}

fn use_root(edit heap: Heap, use: RootUse, take root: Root, fresh: Object) {
  match use {
    :resolve => _ = heap.resolve(root)
    :set_root => heap.set_root(root, fresh)
    :release => heap.release(root)
  }
}

fn use_table(edit heap: Heap, use: TableUse, take table: Table, fresh: Object) {
  match use {
    :get => _ = heap.get(table, fresh)
    :put => heap.put(table, fresh, :nil)
    :remove => heap.remove(table, fresh)
    :entry_count => _ = heap.entry_count(table)
    :entry_at => _ = heap.entry_at(table, 0)
    :release_table => heap.release_table(table)
  }
}

fn small_heap(id: HeapId) -> Heap { Heap(Options { young_words: 16, max_words: 100, id }) }

fn use_own_object(id: HeapId, use: Use, is_stale: Bool) {
  var heap = small_heap(id)
  object = heap.allocate([:nil])
  if is_stale { heap.collect_all() }

  // After a collection, this has the stale object's address.
  fresh = heap.allocate([:nil])
  use_object(edit heap, use, object, fresh)
}

test "an Object from before a collection is refused" {
  (id, use) = (each(0, 65_535), each(Use.all))
  expect panic_message(() => use_own_object(id, use, false)) is none
  expect panic_message(() => use_own_object(id, use, true)) == stale_message
}

type AnyUse = object(Use) | root(RootUse) | table(TableUse)

// A heap has a root and a table for one object. Any that it made earlier put those at an address
// and in slots that the other heap may not even have.
type History { id: HeapId, earlier_objects: Few = 0, collections: Few = 0 }
type Few = Int where 0 <= it <= 20

fn every_use() -> List<AnyUse> {
  Use.all.map(use => AnyUse.object(use))
    + RootUse.all.map(use => AnyUse.root(use))
    + TableUse.all.map(use => AnyUse.table(use))
}

fn heap_after(history: History) -> (Heap, Root, Table) {
  var heap = small_heap(history.id)
  for _ in 0..history.earlier_objects { _ = add_key(edit heap) }
  (root, table) = add_key(edit heap)
  for _ in 0..history.collections { heap.collect_all() }
  (heap, root, table)
}

fn add_key(edit heap: Heap) -> (Root, Table) {
  (key, table) = (heap.allocate([:nil]), heap.new_table())
  heap.put(table, key, :int(1))
  (heap.hold(key), table)
}

// Makes a call with one handle from the other heap, or from the same one if there's no other.
fn use_handle(use: AnyUse, history: History, other: History?) {
  (made, own_root, own_table) = heap_after(history)
  var heap = made, root = own_root, table = own_table
  fresh = heap.resolve(root)
  var object = fresh
  if other is some(other_history) {
    (other_heap, other_root, other_table) = heap_after(other_history)
    object = other_heap.resolve(other_root)
    root = other_root
    table = other_table
  }

  match use {
    :object(how) => use_object(edit heap, how, object, fresh)
    :root(how) => use_root(edit heap, how, root, fresh)
    :table(how) => use_table(edit heap, how, table, fresh)
  }
}

fn expect_refusal(use: AnyUse, history: History, other: History) {
  expect panic_message(() => use_handle(use, history, none)) is none
  expect panic_message(() => use_handle(use, history, other)) == other_heap_message
}

test "every call refuses a handle from a heap with another id, whichever has collected" {
  (id, other_id) = each((1, 2), (0, 65_535), (65_535, 0))
  history = History { id, collections: each(0, 1) }
  expect_refusal(each(every_use()), history, History { id: other_id, collections: each(0, 1) })
}

test "a handle is refused for its id, whatever either heap has done" (
  use: AnyUse,
  history: History,
  other: History,
) {
  if history.id != other.id { expect_refusal(use, history, other) }
}

test "heaps that share an id aren't told apart" {
  var heap = small_heap(7), other = small_heap(7)
  expect heap.allocate([]) == other.allocate([])
}

test "a stale Object isn't quietly taken for a different one" {
  message = panic_message(() => {
    var heap = Heap(Options { young_words: 16 })
    object = heap.allocate([])
    root = heap.hold(object)
    heap.collect_young()
    _ = object == heap.resolve(root)
  })

  expect message == stale_message
}

test "a field outside the object is refused" {
  index = each(-1, 2)
  message = panic_message(() => {
    var heap = Heap(Options { young_words: 16 })
    object = heap.allocate_blank(2)
    heap.set_field(object, index, :nil)
  })

  expect message == "the object has no field with that index"
}

// No collection would repair an entry there.
test "the table of a heap with the same id is refused if its slot is vacant here" {
  message = panic_message(() => {
    var heap = Heap(Options { young_words: 16 }), other = Heap(Options { young_words: 16 })
    heap.release_table(heap.new_table())
    heap.put(other.new_table(), heap.allocate([]), :nil)
  })

  expect message == "the table isn't one of this heap's"
}

test "another heap's object can't overwrite one of this heap's" {
  message = panic_message(() => {
    var heap = Heap(Options { young_words: 16, id: 1 })
    var other = Heap(Options { young_words: 16, id: 2 })
    _ = heap.allocate([:int(1)])
    heap.set_field(other.allocate([:int(2)]), 0, :int(3))
  })

  expect message == other_heap_message
}

// Every call that takes a table object, and every other way to hand an Object to the calls for
// them.
type TableCall = get | put | remove | entry_count | entry_at
type TableObjectUse = table(TableCall) | key(TableCall) | value | is_table | key_strength

fn call_table(edit heap: Heap, call: TableCall, table: Object, key: Object) {
  match call {
    :get => _ = heap.table_get(table, key)
    :put => heap.table_put(table, key, :nil)
    :remove => heap.table_remove(table, key)
    :entry_count => _ = heap.table_entry_count(table)
    :entry_at => _ = heap.table_entry_at(table, 0)
  }
}

fn use_table_object(edit heap: Heap, use: TableObjectUse, object: Object, fresh: Object) {
  match use {
    :table(call) => call_table(edit heap, call, object, fresh)
    :key(call) => call_table(edit heap, call, fresh, object)
    :value => heap.table_put(fresh, fresh, :object(object))
    :is_table => _ = heap.is_table(object)
    :key_strength => _ = heap.key_strength(object)
  }
}

fn table_with_entry(edit heap: Heap) -> Object {
  table = heap.allocate_table()
  heap.table_put(table, table, :nil)
  table
}

// Each of these has the address of a good table object, so only the handle's check can refuse it.
type Origin = own | stale | other_heap

fn use_table_object_from(origin: Origin, use: TableObjectUse) {
  var heap = small_heap(1), other = small_heap(2)
  object = if origin is :other_heap {
    table_with_entry(edit other)
  } else {
    table_with_entry(edit heap)
  }

  if origin is :stale { heap.collect_all() }
  fresh = table_with_entry(edit heap)
  use_table_object(edit heap, use, object, fresh)
}

test "a table object's calls refuse a stale object, and one from a heap with another id" {
  use = each(
    TableCall.all.map(call => TableObjectUse.table(call))
      + [:key(:get), :key(:put), :key(:remove), :value, :is_table, :key_strength]
  )
  expect panic_message(() => use_table_object_from(:own, use)) is none
  expect panic_message(() => use_table_object_from(:stale, use)) == stale_message
  expect panic_message(() => use_table_object_from(:other_heap, use)) == other_heap_message
}

test "a table object's calls refuse an ordinary object as the table" {
  (call, young_words) = (each(TableCall.all), each(0, 16))
  message = panic_message(() => {
    var heap = Heap(Options { young_words })
    root = heap.hold(table_with_entry(edit heap))
    object = heap.allocate([:int(0)])
    call_table(edit heap, call, object, heap.resolve(root))
  })

  expect message == "the object isn't a table"
}

test "resuming a heap that isn't paused panics" {
  pauses = each(0, 2)
  message = panic_message(() => {
    var heap = Heap(Options { young_words: 10 })
    for _ in 0..pauses { heap.pause_collecting() }
    for _ in 0..=pauses { heap.resume_collecting() }
  })

  expect message == "a heap that isn't paused was resumed"
}
