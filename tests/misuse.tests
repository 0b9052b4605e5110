// A caller's mistake has to panic, since carrying on would corrupt the heap.

import moving_heap { Heap, Options, Value }
import runtime
import sim
import tasks

fn panic_message(action: fn()) -> Text? {
  sim.allow_panics(1)
  tasks.isolated(action) catch _ { return runtime.last_stop()?.message }
  none
}

// Every way to hand an Object to the package, directly or inside another value.
type Use =
  | kind
  | field_count
  | object_words
  | is_young
  | read_field
  | write_field
  | store
  | allocate
  | allocate_old
  | hold
  | set_root
  | hash
  | get
  | put
  | put_value
  | remove
  | compare_left
  | compare_right
  | compare_values
  | search_list

fn use_object(use: Use, is_stale: Bool) {
  var heap = Heap(Options { young_words: 16 })
  object = heap.allocate([:nil])
  if is_stale { heap.collect_all() }

  // After a collection, this has the stale object's address.
  fresh = heap.allocate([:nil])
  table = heap.new_table()
  match use {
    :kind => _ = heap.kind(object)
    :field_count => _ = heap.field_count(object)
    :object_words => _ = heap.object_words(object)
    :is_young => _ = heap.is_young(object)
    :read_field => _ = heap.field(object, 0)
    :write_field => heap.set_field(object, 0, :nil)
    :store => heap.set_field(fresh, 0, :object(object))
    :allocate => _ = heap.allocate([:object(object)])
    :allocate_old => _ = heap.allocate(List.filled(16, Value.object(object)))
    :hold => _ = heap.hold(object)
    :set_root => heap.set_root(heap.hold(fresh), object)
    :hash => _ = heap.identity_hash(object)
    :get => _ = heap.get(table, object)
    :put => heap.put(table, object, :nil)
    :put_value => heap.put(table, fresh, :object(object))
    :remove => heap.remove(table, object)
    :compare_left => _ = object == fresh
    :compare_right => _ = fresh != object
    :compare_values => _ = Value.object(object) == :object(fresh)
    :search_list => _ = [object].has(fresh)
  }
}

test "an Object from before a collection is refused" {
  use = each(Use.all)
  expect panic_message(() => use_object(use, false)) is none
  expect panic_message(() => use_object(use, true)) == "an Object was used after a collection"
}

test "a stale Object isn't quietly taken for a different one" {
  message = panic_message(() => {
    var heap = Heap(Options { young_words: 16 })
    object = heap.allocate([])
    root = heap.hold(object)
    heap.collect_young()
    _ = object == heap.resolve(root)
  })

  expect message == "an Object was used after a collection"
}

test "a field outside the object is refused" {
  index = each(-1, 2)
  message = panic_message(() => {
    var heap = Heap(Options { young_words: 16 })
    object = heap.allocate_blank(2)
    heap.set_field(object, index, :nil)
  })

  expect message == "the object has no field with that index"
}

// No collection would repair an entry there.
test "another heap's table is refused if its slot is vacant here" {
  message = panic_message(() => {
    var heap = Heap(Options { young_words: 16 }), other = Heap(Options { young_words: 16 })
    heap.release_table(heap.new_table())
    heap.put(other.new_table(), heap.allocate([]), :nil)
  })

  expect message == "the table isn't one of this heap's"
}

test "another heap's object can't overwrite one of this heap's" {
  message = panic_message(() => {
    var heap = Heap(Options { young_words: 16, id: 1 })
    var other = Heap(Options { young_words: 16, id: 2 })
    _ = heap.allocate([:int(1)])
    heap.set_field(other.allocate([:int(2)]), 0, :int(3))
  })

  expect message == "an Object, Root or Table of another heap was used"
}
