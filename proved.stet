// The package's rules as a caller sees them. Each function makes the real calls, and is proved to
// return true.

import ./moving_heap { Heap, Options, Root, Scope, SmallInt, Table, Value }

// The ways to start a collection. An allocation may be refused.
pub type Event = collect(Scope) | allocate(List<SmallInt>) | allocate_blank(Size)

fn undergo(edit heap: Heap, event: Event) {
  claim if (old heap).is_valid() { heap.is_valid() and heap.has_kept_all(old heap) }

  match event {
    :collect(:young) => heap.collect_young()
    :collect(:full) => heap.collect_all()
    :allocate(numbers) => _ = heap.allocate(numbers.map(number => Value.int(number))) catch _ {}
    :allocate_blank(field_count) => _ = heap.allocate_blank(field_count) catch _ {}
  }
}

pub fn keeps_its_hash(edit heap: Heap, root: Root, event: Event) -> Bool {
  claim if (old heap).is_valid() and (old heap).has_root(root) { result }

  before = heap.identity_hash(heap.resolve(root))
  undergo(edit heap, event)
  heap.identity_hash(heap.resolve(root)) == before
}

// An object that's the key's value is the same one too, wherever it has gone.
pub fn finds_its_entry(
  edit heap: Heap,
  table: Table,
  key: Root,
  value: Root,
  event: Event,
) -> Bool {
  claim if (old heap).is_valid() and (old heap).has_root(key) and (old heap).has_root(value) {
    result
  }

  heap.put(table, heap.resolve(key), :object(heap.resolve(value)))
  undergo(edit heap, event)
  heap.get(table, heap.resolve(key)) is some(:object(found))
    and found.address == heap.resolve(value).address
}

pub fn gains_no_entry(edit heap: Heap, table: Table, key: Root, event: Event) -> Bool {
  claim if (old heap).is_valid() and (old heap).has_root(key) { result }

  heap.remove(table, heap.resolve(key))
  undergo(edit heap, event)
  heap.get(table, heap.resolve(key)) is none
}

pub fn keeps_its_field(
  edit heap: Heap,
  root: Root,
  index: Int,
  number: SmallInt,
  event: Event,
) -> Bool {
  claim if (old heap).is_valid() and (old heap).has_root(root) { result }

  heap.set_field(heap.resolve(root), index, :int(number))
  undergo(edit heap, event)
  heap.field(heap.resolve(root), index) == :int(number)
}

// This starts from a new heap, so it supposes nothing. The first object may die before the second
// is made at its address.
pub fn shares_no_hash(options: Options, event: Event) -> Bool {
  claim if succeeds { result }

  var heap = Heap(options)
  first = heap.identity_hash(heap.allocate([]))
  undergo(edit heap, event)
  heap.identity_hash(heap.allocate([])) != first
}
