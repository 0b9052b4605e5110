// Tables that are keyed by raw address. Their keys are never hashed, so they never grow.

part of moving_heap

// A table from objects to values. It lasts until it's released, even if it's dropped, so use
// `with_table` where a failure could pass. No call on a table collects.
pub unique type Table { slot: Size, heap_id: HeapId }

// A `:strong` table keeps its keys and values alive. A `:weak` one keeps a value alive only while
// something else keeps its key alive, and the collection that frees a key removes its entry.
pub type KeyStrength = table_set.KeyStrength

pub fn Heap.new_table(edit self, keys: KeyStrength = :strong) -> Table {
  claim result.heap_id == @id
  claim @tables.has_entries_of(old @tables)
  claim if (old self).is_valid() { @tables.entries(result.slot).is_empty() }
  claim @tables.is_strong(result.slot) == (keys is :strong)

  // It's none of the tables that are in use, so nothing that's put in it can show up in those.
  claim not (old @tables).pool.has(result.slot)
  claim every slot: Int {
    @tables.pool.has(slot) == (slot == result.slot or (old @tables).pool.has(slot))
  }

  Table { slot: @tables.add(keys), heap_id: @id }
}

// Gives up a table and all of its entries.
pub fn Heap.release_table(edit self, take table: Table) {
  claim table.heap_id == @id
  claim @has_only_changed_table(table, old self) and @tables.entries(table.slot).is_empty()
  claim every slot: Int {
    @tables.pool.has(slot) == (slot != table.slot and (old @tables).pool.has(slot))
  }

  @tables.release(table.slot_in(@id))
}

// Makes a table for one piece of work, which is given this heap and the table. The table is
// released whether the work returns or fails.
pub fn Heap.with_table<T: Owned, E>(
  edit self,
  keys: KeyStrength,
  work: fn(edit Heap, Table) -> T fails E,
) -> T fails E {
  claim Heap.new_table(keys: keys) called except [work]
  claim after Heap.new_table returned made { Heap.release_table(table: made) returned _ } except [
    work,
  ]

  table = @new_table(keys)
  outcome = work(edit self, table) catch failure {
    @release_table(table)
    fail failure
  }

  @release_table(table)
  outcome
}

pub inline fn Heap.get(self, table: Table, key: Object) -> Value? {
  claim table.heap_id == @id and key.heap_id == @id and if result is some(value) { @owns(value) }
  claim if @is_valid() {
    @has_answer_in_table(table, key.address, result)
      and if result is some(value) { @has_value(value) }
  }

  (slot, address) = (table.slot_in(@id), @address_of(key))

  // A caller tends to read the key next, or a value that was made just before or after it.
  @memory.prefetch(address)
  @decode(try @tables.table(slot).get(address))
}

// Adds an entry, or replaces the key's value if it has one.
pub inline fn Heap.put(edit self, table: Table, key: Object, value: Value) {
  claim table.heap_id == @id and key.heap_id == @id and @owns(value)
  claim if (old self).is_valid() and (old self).has(key) and (old self).has_value(value) {
    @is_valid()
      and @has_answer_in_table(table, key.address, value)
      and @has_only_changed_key_in_table(table, key, old self)
  }

  @tables.put(table.slot_in(@id), @address_of(key), encode(value, @id, @collections))
}

// Removes a key's entry, and returns its value.
pub inline fn Heap.remove(edit self, table: Table, key: Object) -> ignorable Value? {
  claim table.heap_id == @id and key.heap_id == @id and if result is some(value) { @owns(value) }
  claim if (old self).is_valid() {
    (old self).has_answer_in_table(table, key.address, result)
      and @has_answer_in_table(table, key.address, none)
      and @has_only_changed_key_in_table(table, key, old self)
  }

  claim if (old self).is_valid() and result is some(value) { @has_value(value) }

  stored = try @tables.remove(table.slot_in(@id), @address_of(key))
  @decode(stored)
}

pub fn Heap.entry_count(self, table: Table) -> Size {
  claim table.heap_id == @id

  @tables.table(table.slot_in(@id)).entries.size
}

// Returns the key and the value at a position below `entry_count`. A new entry goes last, and the
// last takes the place of one that's removed. Moving keys doesn't reorder them, so a loop over a
// strong table may allocate. Copy a weak table's entries to a strong one before such a loop.
pub fn Heap.entry_at(self, table: Table, position: Int) -> (Object, Value) {
  claim table.heap_id == @id and result.0.heap_id == @id and @owns(result.1)
  claim if @is_valid() { @has(result.0) and @has_value(result.1) }

  @decode_entry(@tables.table(table.slot_in(@id)).entries[position])
}

fn Heap.decode_entry(self, entry: Entry) -> (Object, Value) {
  (@object_at(entry.key, header.kind(@memory[entry.key])), @decode(entry.value))
}

fn Table.slot_in(self, heap_id: HeapId) -> Size {
  check_same_heap(@heap_id, heap_id)
  @slot
}
