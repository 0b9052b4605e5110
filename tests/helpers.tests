import moving_heap { Heap, Object, Report, Scope }

// The object in a field.
pub fn child(heap: Heap, object: Object, index: Int) -> Object {
  :object(found) = heap.field(object, index) else panic("the field doesn't hold an object")
  found
}

pub fn collect(edit heap: Heap, scope: Scope) -> ignorable Report {
  match scope {
    :young => heap.collect_young()
    :full => heap.collect_all()
  }
}
