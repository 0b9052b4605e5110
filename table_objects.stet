// Objects that are address tables too. One lasts for as long as it can be reached, as any object
// does, and keeps its entries alive only for that long.

part of moving_heap

// Makes a table object that has no entries, and whose fields are all nil. It takes the same words
// as any object with that many fields. It may collect first.
pub fn Heap.allocate_table(
  edit self,
  keys: KeyStrength = :strong,
  field_count: Size = 0,
  kind: u16 = 0,
) -> Object fails HeapFull {
  spec was_valid = (old self).is_valid()

  claim @has_allocated(if succeeds { result } else { none }, 1 + field_count, was_valid, old self)
  claim if was_valid and succeeds {
    @has_strength(result, keys) and @is_empty_table_object(result)
  }

  object = @allocate_blank(field_count, kind)
  spec ordinary = self
  @table_objects.add(object.address, keys)
  @close_quick_path_if_due()
  proof if was_valid {
    adding_table_keeps_all(self, ordinary, old self, object, keys, 1 + field_count)
  }

  object
}

pub fn Heap.is_table(self, object: Object) -> Bool {
  claim object.heap_id == @id
  claim if @is_valid() { result == @has_table_object_at(object.address) }

  @key_strength(object) is not none
}

// Says whether a table object is strong or weak, or returns none for an ordinary object.
pub fn Heap.key_strength(self, object: Object) -> KeyStrength? {
  claim object.heap_id == @id
  claim if @is_valid() {
    if result is some(keys) {
      @has_strength(object, keys)
    } else {
      not @has_table_object_at(object.address)
    }
  }

  @table_objects.tables.keys(try @table_objects.slot_of(@address_of(object)))
}

// This and the calls below are `get`, `put` and the rest, for a table object. None of them
// collects, and each panics if `table` is an ordinary object.
pub inline fn Heap.table_get(self, table: Object, key: Object) -> Value? {
  claim table.heap_id == @id and key.heap_id == @id and if result is some(value) { @owns(value) }
  claim if @is_valid() {
    @has_answer_in_table_object(table, key.address, result)
      and if result is some(value) { @has_value(value) }
  }

  @decode(try @table_objects.tables.table(@slot_of(table)).get(@address_of(key)))
}

// Adds an entry, or replaces the key's value if it has one.
pub inline fn Heap.table_put(edit self, table: Object, key: Object, value: Value) {
  claim table.heap_id == @id and key.heap_id == @id and @owns(value)
  claim if (old self).is_valid() and (old self).has(key) and (old self).has_value(value) {
    @is_valid()
      and @has_answer_in_table_object(table, key.address, value)
      and @has_only_changed_key_in_table_object(table, key, old self)
  }

  @table_objects.put(@slot_of(table), @address_of(key), encode(value, @id, @collections))
  @close_quick_path_if_due()
}

// Removes a key's entry, and returns its value.
pub inline fn Heap.table_remove(edit self, table: Object, key: Object) -> ignorable Value? {
  claim table.heap_id == @id and key.heap_id == @id and if result is some(value) { @owns(value) }
  claim if (old self).is_valid() {
    (old self).has_answer_in_table_object(table, key.address, result)
      and @has_answer_in_table_object(table, key.address, none)
      and @has_only_changed_key_in_table_object(table, key, old self)
  }

  claim if (old self).is_valid() and result is some(value) { @has_value(value) }

  stored = try @table_objects.remove(@slot_of(table), @address_of(key))
  @decode(stored)
}

pub fn Heap.table_entry_count(self, table: Object) -> Size {
  claim table.heap_id == @id

  @table_objects.tables.table(@slot_of(table)).entries.size
}

// Returns the key and the value at a position below `table_entry_count`. They're in the order that
// `entry_at` describes.
pub fn Heap.table_entry_at(self, table: Object, position: Int) -> (Object, Value) {
  claim table.heap_id == @id and result.0.heap_id == @id and @owns(result.1)
  claim if @is_valid() { @has(result.0) and @has_value(result.1) }

  @decode_entry(@table_objects.tables.table(@slot_of(table)).entries[position])
}

inline fn Heap.slot_of(self, table: Object) -> Size {
  @table_objects.slot_of(@address_of(table)) else panic("the object isn't a table")
}
