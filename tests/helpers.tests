import moving_heap { Heap, Object }

// The object in a field.
pub fn child(heap: Heap, object: Object, index: Int) -> Object {
  :object(found) = heap.field(object, index) else panic("the field doesn't hold an object")
  found
}
