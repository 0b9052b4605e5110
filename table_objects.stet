// Objects that are address tables too. One lasts for as long as it can be reached, as any object
// does, and keeps its entries alive only for that long.

part of moving_heap

// Makes a table object that has no entries, and whose fields are all nil. It takes the same words
// as any object with that many fields. It may collect first.
pub fn Heap.allocate_table(
  edit self,
  keys: KeyStrength = :strong,
  field_count: Size = 0,
  kind: u16 = 0,
) -> Object fails HeapFull {
  object = @allocate_blank(field_count, kind)
  @table_objects.add(object.address, keys)
  object
}

pub fn Heap.is_table(self, object: Object) -> Bool { @key_strength(object) is not none }

// Says whether a table object is strong or weak, or returns none for an ordinary object.
pub fn Heap.key_strength(self, object: Object) -> KeyStrength? {
  @table_objects.tables.keys(try @table_objects.slot_of(@address_of(object)))
}

// This and the calls below are `get`, `put` and the rest, for a table object. None of them
// collects, and each panics if `table` is an ordinary object.
pub inline fn Heap.table_get(self, table: Object, key: Object) -> Value? {
  @decode(try @table_objects.tables.table(@slot_of(table)).get(@address_of(key)))
}

// Adds an entry, or replaces the key's value if it has one.
pub inline fn Heap.table_put(edit self, table: Object, key: Object, value: Value) {
  @table_objects.put(@slot_of(table), @address_of(key), encode(value, @id, @collections))

  // This sends the next allocation down its slow path, so the quick one needs no test of its own.
  if @has_added_many_entries() { @young_limit = min(@young_limit, @young_area.start) }
}

// Removes a key's entry, and returns its value.
pub inline fn Heap.table_remove(edit self, table: Object, key: Object) -> ignorable Value? {
  stored = try @table_objects.remove(@slot_of(table), @address_of(key))
  @decode(stored)
}

pub fn Heap.table_entry_count(self, table: Object) -> Size {
  @table_objects.tables.table(@slot_of(table)).entries.size
}

// Returns the key and the value at a position below `table_entry_count`. They're in the order that
// `entry_at` describes.
pub fn Heap.table_entry_at(self, table: Object, position: Int) -> (Object, Value) {
  @decode_entry(@table_objects.tables.table(@slot_of(table)).entries[position])
}

inline fn Heap.slot_of(self, table: Object) -> Size {
  @table_objects.slot_of(@address_of(table)) else panic("the object isn't a table")
}
