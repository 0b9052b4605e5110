// A caller's mistake has to panic, since carrying on would corrupt the heap.

import moving_heap { Heap, HeapId, Object, Options, Root, Table, Value }
import runtime
import sim
import tasks

const stale_message = "an Object was used after a collection"
const other_heap_message = "an Object, Root or Table of another heap was used"

fn panic_message(action: fn()) -> Text? {
  sim.allow_panics(1)
  tasks.isolated(action) catch _ { return runtime.last_stop()?.message }
  none
}

// A call takes an Object as a table object, as a key or a value in one, or as any object at all.
type Role = table | in_table | any_object

// Every way to hand an Object to the package, directly or inside another value.
table ObjectUse      | role: Role {
  kind               | :any_object
  field_count        | :any_object
  object_words       | :any_object
  is_young           | :any_object
  read_field         | :any_object
  write_field        | :any_object
  store              | :any_object
  allocate           | :any_object
  allocate_old       | :any_object
  allocate_too_large | :any_object
  hold               | :any_object
  with_root          | :any_object
  set_root           | :any_object
  hash               | :any_object
  get                | :any_object
  put                | :any_object
  put_value          | :any_object
  remove             | :any_object
  compare_left       | :any_object
  compare_right      | :any_object
  compare_values     | :any_object
  search_list        | :any_object
  is_table           | :any_object
  key_strength       | :any_object
  table_get          | :table
  table_put          | :table
  table_remove       | :table
  table_entry_count  | :table
  table_entry_at     | :table
  table_get_key      | :in_table
  table_put_key      | :in_table
  table_put_value    | :in_table
  table_remove_key   | :in_table
}

// Every way to hand it a Root, and a Table.
type RootUse = resolve | set_root | release
type TableUse = get | put | remove | entry_count | entry_at | release_table

type Use = object(ObjectUse) | root(RootUse) | table(TableUse)

fn every_use() -> List<Use> {
  ObjectUse.all.map(use => Use.object(use))
    + RootUse.all.map(use => Use.root(use))
    + TableUse.all.map(use => Use.table(use))
}

type Sort = ordinary | table_object

// The sorts of object that a call can be tried with.
fn Use.sorts(self) -> List<Sort> {
  if self is :object(use) and use.role is not :any_object { [:table_object] } else { Sort.all }
}

// It has a field, and an entry if it's a table object, so that every call has something to read.
fn make(edit heap: Heap, sort: Sort) -> Object {
  if sort is :ordinary { return heap.allocate([:nil]) }
  table = heap.allocate_table(:strong, 1)
  heap.table_put(table, table, :nil)
  table
}

// `fresh` stands in for any other object that the call takes.
fn use_object(edit heap: Heap, use: ObjectUse, object: Object, fresh: Object) {
  table = heap.new_table()
  match use {
    :kind => _ = heap.kind(object)
    :field_count => _ = heap.field_count(object)
    :object_words => _ = heap.object_words(object)
    :is_young => _ = heap.is_young(object)
    :read_field => _ = heap.field(object, 0)
    :write_field => heap.set_field(object, 0, :nil)
    :store => heap.set_field(fresh, 0, :object(object))
    :allocate => _ = heap.allocate([:object(object)])
    :allocate_old => _ = heap.allocate(List.filled(16, Value.object(object)))
    :allocate_too_large => _ = heap.allocate(List.filled(100, Value.object(object))) catch _ {}
    :hold => _ = heap.hold(object)
    :with_root => heap.with_root(object, (_, _) => {})
    :set_root => heap.set_root(heap.hold(fresh), object)
    :hash => _ = heap.identity_hash(object)
    :get => _ = heap.get(table, object)
    :put => heap.put(table, object, :nil)
    :put_value => heap.put(table, fresh, :object(object))
    :remove => heap.remove(table, object)
    :compare_left => _ = object == fresh
    :compare_right => _ = fresh != object
    :compare_values => _ = Value.object(object) == :object(fresh)
    :search_list => _ = [object].has(fresh)
    :is_table => _ = heap.is_table(object)
    :key_strength => _ = heap.key_strength(object)
    :table_get => _ = heap.table_get(object, fresh)
    :table_put => heap.table_put(object, fresh, :nil)
    :table_remove => heap.table_remove(object, fresh)
    :table_entry_count => _ = heap.table_entry_count(object)
    :table_entry_at => _ = heap.table_entry_at(object, 0)
    :table_get_key => _ = heap.table_get(fresh, object)
    :table_put_key => heap.table_put(fresh, object, :nil)
    :table_put_value => heap.table_put(fresh, fresh, :object(object))
    :table_remove_key => heap.table_remove(fresh, object)
  }
}

fn use_root(edit heap: Heap, use: RootUse, take root: Root, fresh: Object) {
  match use {
    :resolve => _ = heap.resolve(root)
    :set_root => heap.set_root(root, fresh)
    :release => heap.release(root)
  }
}

fn use_table(edit heap: Heap, use: TableUse, take table: Table, fresh: Object) {
  match use {
    :get => _ = heap.get(table, fresh)
    :put => heap.put(table, fresh, :nil)
    :remove => heap.remove(table, fresh)
    :entry_count => _ = heap.entry_count(table)
    :entry_at => _ = heap.entry_at(table, 0)
    :release_table => heap.release_table(table)
  }
}

fn small_heap(id: HeapId) -> Heap { Heap(Options { young_words: 16, max_words: 100, id }) }

fn use_own_object(id: HeapId, use: ObjectUse, sort: Sort, is_stale: Bool) {
  var heap = small_heap(id)
  object = make(edit heap, sort)
  if is_stale { heap.collect_all() }

  // After a collection, this has the stale object's address, so only the handle can show the fault.
  fresh = make(edit heap, sort)
  use_object(edit heap, use, object, fresh)
}

test "an Object from before a collection is refused" {
  (id, use) = (each(0, 65_535), each(ObjectUse.all))
  sort = each(Use.object(use).sorts())
  expect panic_message(() => use_own_object(id, use, sort, false)) is none
  expect panic_message(() => use_own_object(id, use, sort, true)) == stale_message
}

// A heap has a root and a table for one object. Any that it made earlier put those at an address
// and in slots that the other heap may not even have.
type History { id: HeapId, earlier_objects: Few = 0, collections: Few = 0 }
type Few = Int where 0 <= it <= 20

fn heap_after(history: History, sort: Sort) -> (Heap, Root, Table) {
  var heap = small_heap(history.id)
  for _ in 0..history.earlier_objects { _ = hold_key(edit heap, sort) }
  (root, table) = hold_key(edit heap, sort)
  for _ in 0..history.collections { heap.collect_all() }
  (heap, root, table)
}

fn hold_key(edit heap: Heap, sort: Sort) -> (Root, Table) {
  (key, table) = (make(edit heap, sort), heap.new_table())
  heap.put(table, key, :int(1))
  (heap.hold(key), table)
}

// Makes a call with one handle from the other heap, or from the same one if there's no other.
fn use_handle(use: Use, sort: Sort, history: History, other: History?) {
  (made, own_root, own_table) = heap_after(history, sort)
  var heap = made, root = own_root, table = own_table
  fresh = heap.resolve(root)
  var object = fresh
  if other is some(other_history) {
    (other_heap, other_root, other_table) = heap_after(other_history, sort)
    object = other_heap.resolve(other_root)
    root = other_root
    table = other_table
  }

  match use {
    :object(how) => use_object(edit heap, how, object, fresh)
    :root(how) => use_root(edit heap, how, root, fresh)
    :table(how) => use_table(edit heap, how, table, fresh)
  }
}

fn expect_refusal(use: Use, history: History, other: History) {
  for sort in use.sorts() {
    expect panic_message(() => use_handle(use, sort, history, none)) is none
    expect panic_message(() => use_handle(use, sort, history, other)) == other_heap_message
  }
}

test "every call refuses a handle from a heap with another id, whichever has collected" {
  (id, other_id) = each((1, 2), (0, 65_535), (65_535, 0))
  history = History { id, collections: each(0, 1) }
  expect_refusal(each(every_use()), history, History { id: other_id, collections: each(0, 1) })
}

test "a handle is refused for its id, whatever either heap has done" (
  use: Use,
  history: History,
  other: History,
) {
  if history.id != other.id { expect_refusal(use, history, other) }
}

test "heaps that share an id aren't told apart" {
  var heap = small_heap(7), other = small_heap(7)
  expect heap.allocate([]) == other.allocate([])
}

test "a stale Object isn't quietly taken for a different one" {
  message = panic_message(() => {
    var heap = Heap(Options { young_words: 16 })
    object = heap.allocate([])
    root = heap.hold(object)
    heap.collect_young()
    _ = object == heap.resolve(root)
  })

  expect message == stale_message
}

test "a field outside the object is refused" {
  index = each(-1, 2)
  message = panic_message(() => {
    var heap = Heap(Options { young_words: 16 })
    object = heap.allocate_blank(2)
    heap.set_field(object, index, :nil)
  })

  expect message == "the object has no field with that index"
}

// No collection would repair an entry there.
test "the table of a heap with the same id is refused if its slot is vacant here" {
  message = panic_message(() => {
    var heap = Heap(Options { young_words: 16 }), other = Heap(Options { young_words: 16 })
    heap.release_table(heap.new_table())
    heap.put(other.new_table(), heap.allocate([]), :nil)
  })

  expect message == "the table isn't one of this heap's"
}

test "another heap's object can't overwrite one of this heap's" {
  message = panic_message(() => {
    var heap = Heap(Options { young_words: 16, id: 1 })
    var other = Heap(Options { young_words: 16, id: 2 })
    _ = heap.allocate([:int(1)])
    heap.set_field(other.allocate([:int(2)]), 0, :int(3))
  })

  expect message == other_heap_message
}

test "a table object's calls refuse an ordinary object as the table" {
  (use, young_words) = (each(ObjectUse.all.filter(use => use.role is :table)), each(0, 16))
  message = panic_message(() => {
    var heap = Heap(Options { young_words })
    root = heap.hold(make(edit heap, :table_object))
    object = heap.allocate([:int(0)])
    use_object(edit heap, use, object, heap.resolve(root))
  })

  expect message == "the object isn't a table"
}

test "resuming a heap that isn't paused panics" {
  pauses = each(0, 2)
  message = panic_message(() => {
    var heap = Heap(Options { young_words: 10 })
    for _ in 0..pauses { heap.pause_collecting() }
    for _ in 0..=pauses { heap.resume_collecting() }
  })

  expect message == "a heap that isn't paused was resumed"
}
