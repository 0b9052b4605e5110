// What the tests here and the scripts in test/ share. A script can't import a .tests file.

import moving_heap { Heap, Object, Report, Root, Scope }

// The object in a field.
pub fn child(heap: Heap, object: Object, index: Int) -> Object {
  :object(found) = heap.field(object, index) else panic("the field doesn't hold an object")
  found
}

// The object in a field of an array that's held.
pub fn item(heap: Heap, array: Root, at: Int) -> Object { child(heap, heap.resolve(array), at) }

// Returns a root for an array of new objects that have no fields. It ends with `spare` nils.
pub fn hold_keys(edit heap: Heap, count: Size, spare: Size = 0) -> Root {
  keys = heap.hold(heap.allocate_blank(count + spare))
  for at in 0..count { add_key(edit heap, keys, at) }
  keys
}

pub fn add_key(edit heap: Heap, keys: Root, at: Int) {
  key = heap.allocate([])
  heap.set_field(heap.resolve(keys), at, :object(key))
}

pub fn collect(edit heap: Heap, scope: Scope) -> ignorable Report {
  match scope {
    :young => heap.collect_young()
    :full => heap.collect_all()
  }
}
