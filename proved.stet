// The package's rules as a caller sees them. Each function makes the real calls, and is proved to
// return true.

import ./moving_heap { Heap, KeyStrength, Options, Root, Scope, SmallInt, Table, Value }

// The ways to start a collection. An allocation may be refused.
pub type Event =
  | collect(Scope)
  | collect_young_or_all
  | allocate(List<SmallInt>)
  | allocate_blank(Size)
  | allocate_table(KeyStrength, Size)

fn undergo(edit heap: Heap, event: Event) {
  claim if (old heap).is_valid() { heap.is_valid() and heap.has_kept_all(old heap) }

  match event {
    :collect(:young) => heap.collect_young()
    :collect(:full) => heap.collect_all()
    :collect_young_or_all => heap.collect_young_or_all()
    :allocate(numbers) => _ = heap.allocate(numbers.map(number => Value.int(number))) catch _ {}
    :allocate_blank(field_count) => _ = heap.allocate_blank(field_count) catch _ {}
    :allocate_table(keys, field_count) => _ = heap.allocate_table(keys, field_count) catch _ {}
  }
}

pub fn keeps_its_hash(edit heap: Heap, root: Root, event: Event) -> Bool {
  claim if (old heap).is_valid() and (old heap).has_root(root) { result }

  before = heap.identity_hash(heap.resolve(root))
  undergo(edit heap, event)
  heap.identity_hash(heap.resolve(root)) == before
}

// An object that's the key's value is the same one too, wherever it has gone.
pub fn finds_its_entry(
  edit heap: Heap,
  table: Table,
  key: Root,
  value: Root,
  event: Event,
) -> Bool {
  claim if (old heap).is_valid() and (old heap).has_root(key) and (old heap).has_root(value) {
    result
  }

  heap.put(table, heap.resolve(key), :object(heap.resolve(value)))
  undergo(edit heap, event)
  heap.get(table, heap.resolve(key)) is some(:object(found))
    and found.address == heap.resolve(value).address
}

pub fn gains_no_entry(edit heap: Heap, table: Table, key: Root, event: Event) -> Bool {
  claim if (old heap).is_valid() and (old heap).has_root(key) { result }

  heap.remove(table, heap.resolve(key))
  undergo(edit heap, event)
  heap.get(table, heap.resolve(key)) is none
}

// The table object may move too, and may be its own key or value.
pub fn finds_its_entry_in_a_table_object(
  edit heap: Heap,
  table: Root,
  key: Root,
  value: Root,
  event: Event,
) -> Bool {
  claim if (old heap).is_valid()
      and (old heap).has_root(table)
      and (old heap).has_root(key)
      and (old heap).has_root(value) {
    result
  }

  heap.table_put(heap.resolve(table), heap.resolve(key), :object(heap.resolve(value)))
  spec before = heap
  undergo(edit heap, event)
  proof if before.is_valid() and before.has_root(table) and before.has_root(key) {
    moving_heap.answers_follow(heap, before, table, key)
  }

  heap.table_get(heap.resolve(table), heap.resolve(key)) is some(:object(found))
    and found.address == heap.resolve(value).address
}

pub fn gains_no_entry_in_a_table_object(
  edit heap: Heap,
  table: Root,
  key: Root,
  event: Event,
) -> Bool {
  claim if (old heap).is_valid() and (old heap).has_root(table) and (old heap).has_root(key) {
    result
  }

  heap.table_remove(heap.resolve(table), heap.resolve(key))
  spec before = heap
  undergo(edit heap, event)
  proof if before.is_valid() and before.has_root(table) and before.has_root(key) {
    moving_heap.answers_follow(heap, before, table, key)
  }

  heap.table_get(heap.resolve(table), heap.resolve(key)) is none
}

// That's so whatever table objects have died before.
pub fn new_table_object_has_no_entry(edit heap: Heap, keys: KeyStrength, key: Root) -> Bool {
  claim if (old heap).is_valid() and succeeds { result }

  table = heap.allocate_table(keys)
  heap.key_strength(table) == keys and heap.table_get(table, heap.resolve(key)) is none
}

// An ordinary object stays ordinary, and a table object stays as strong or as weak.
pub fn keeps_its_sort(edit heap: Heap, root: Root, event: Event) -> Bool {
  claim if (old heap).is_valid() and (old heap).has_root(root) { result }

  before = heap.key_strength(heap.resolve(root))
  undergo(edit heap, event)
  heap.key_strength(heap.resolve(root)) == before
}

pub fn keeps_its_field(
  edit heap: Heap,
  root: Root,
  index: Int,
  number: SmallInt,
  event: Event,
) -> Bool {
  claim if (old heap).is_valid() and (old heap).has_root(root) { result }

  heap.set_field(heap.resolve(root), index, :int(number))
  undergo(edit heap, event)
  heap.field(heap.resolve(root), index) == :int(number)
}

// Another script's pause, inside this one, doesn't leave this one's objects free to move.
pub fn stays_put_during_a_pause(edit heap: Heap, root: Root, field_count: Size) -> Bool {
  claim if (old heap).is_valid()
      and (old heap).has_root(root)
      and (old heap).is_paused_with_room(1 + field_count) {
    succeeds and result
  }

  before = heap.resolve(root)
  heap.pause_collecting()
  heap.resume_collecting()
  _ = heap.allocate_blank(field_count)
  heap.is_paused() and heap.resolve(root).address == before.address
}

// This starts from a new heap, so it supposes nothing. The first object may die before the second
// is made at its address.
pub fn shares_no_hash(options: Options, event: Event) -> Bool {
  claim if succeeds { result }

  var heap = Heap(options)
  first = heap.identity_hash(heap.allocate([]))
  undergo(edit heap, event)
  heap.identity_hash(heap.allocate([])) != first
}
