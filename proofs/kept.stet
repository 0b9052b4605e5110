// What it means for a heap to have kept what it had, across a call that may collect.

part of moving_heap

// Whether all that the roots and the tables lead to is as it was, wherever it is now.
pub spec fn Heap.has_kept_all(self, before: Heap) -> Bool {
  @has_kept_objects(before)
    and @has_kept_roots(before)
    and @has_kept_entries(before)
    and @has_kept_table_objects(before)
}

// Each survivor has its kind, its fields and its hash. It has grown only if it was hashed in place
// and has been moved.
pub spec fn Heap.has_kept_objects(self, before: Heap) -> Bool {
  @has_kept_hashes(before) and @has_kept_apart(before) and every at: Int {
    if @has_survived(at, before) {
      (to, head) = (@new_address(at, before), before.layout.head(at))
      @layout.head(to) == (if to != at { header.after_move(head) } else { head })
        and every field in at + 1..before.layout.fields_end(at) {
          @is_same_value(peek(@memory, to + field - at), peek(before.memory, field), before)
        }
    }
  }
}

// Each survivor has the hash that it had, or still has none.
pub spec fn Heap.has_kept_hashes(self, before: Heap) -> Bool {
  every at: Int {
    if @has_survived(at, before) {
      to = @new_address(at, before)
      @layout.has(to) and @identity_at(to) == before.identity_at(at)
    }
  }
}

// No two survivors have become one.
spec fn Heap.has_kept_apart(self, before: Heap) -> Bool {
  every at: Int {
    every other: Int {
      if @has_survived(at, before) and @has_survived(other, before) and at != other {
        @new_address(at, before) != @new_address(other, before)
      }
    }
  }
}

pub spec fn Heap.has_kept_roots(self, before: Heap) -> Bool {
  every slot: Int {
    @is_same_value(peek(@roots, slot), peek(before.roots, slot), before)
  }
}

pub spec fn Heap.has_kept_entries(self, before: Heap) -> Bool {
  every slot: Int { @has_kept_table(@tables, before.tables, slot, before) }
}

// Each key that survives has its entry, as every strong key does, and no other object has one.
spec fn Heap.has_kept_table(
  self,
  tables: TableSet,
  earlier: TableSet,
  slot: Int,
  before: Heap,
) -> Bool {
  (every was in earlier.entries(slot) {
    if earlier.is_strong(slot) or @has_survived(was.key, before) {
      any entry in tables.entries(slot) { @is_same_entry(entry, was, before) }
    }
  })
    and every entry in tables.entries(slot) {
      any was in earlier.entries(slot) { @is_same_entry(entry, was, before) }
    }
}

// Whether one root now holds the object at this address, and all else is as it was.
pub spec fn Heap.has_set_root(self, slot: Int, address: Int, before: Heap) -> Bool {
  identical(self, Heap {
    ..before,
    roots: @roots,
    remembered_roots: @remembered_roots,
    root_slots: @root_slots,
  })
    and word.to_address(peek(@roots, slot)) == address
    and every other: Int {
      other == slot or peek(@roots, other) == peek(before.roots, other)
    }
}

// Whether nothing has changed but when the next collection comes.
pub spec fn Heap.has_only_rescheduled(self, before: Heap) -> Bool {
  identical(self, Heap {
    ..before,
    pauses: @pauses,
    owes_full_collection: @owes_full_collection,
    young_limit: @young_limit,
  })
}

// Whether nothing has changed but that this object has a hash.
pub spec fn Heap.has_only_hashed(self, address: Int, before: Heap) -> Bool {
  identical((@tables, @table_objects, @roots), (before.tables, before.table_objects, before.roots))
    and (every at: Int {
      at == address or peek(@memory, at) == peek(before.memory, at)
    })
    and every at: Int {
      @layout.has(at) == before.layout.has(at)
        and if @layout.has(at) {
          @layout.end(at) == before.layout.end(at)
            and (at == address or @identity_at(at) == before.identity_at(at))
        }
    }
}

// Whether nothing has changed but one Table's entries.
pub spec fn Heap.has_only_changed_table(self, table: Table, before: Heap) -> Bool {
  identical(self, Heap { ..before, tables: @tables })
    and @tables.agrees_but_for(table.slot, before.tables)
}

// Whether this is the value of a key's one entry in a Table, or none if it has no entry.
pub spec fn Heap.has_answer_in_table(self, table: Table, key: Int, answer: Value?) -> Bool {
  is_answer(@tables.entries(table.slot), key, answer)
}

spec fn is_answer(entries: [Entry], key: Int, answer: Value?) -> Bool {
  (every entry in entries {
    if entry.key == key { answer is some(value) and is_encoding(entry.value, value) }
  }) and (answer is none or any entry in entries { entry.key == key })
}

pub spec fn Heap.has_field(self, address: Int, index: Int, value: Value) -> Bool {
  address < address + 1 + index < @layout.fields_end(address)
    and is_encoding(peek(@memory, address + 1 + index), value)
}

// Whether nothing has changed but one key's entry in one Table.
pub spec fn Heap.has_only_changed_key_in_table(
  self,
  table: Table,
  key: Object,
  before: Heap,
) -> Bool {
  @has_only_changed_table(table, before)
    and agree_but_for(key.address, @tables.entries(table.slot), before.tables.entries(table.slot))
}

spec fn agree_but_for(key: Int, entries: [Entry], earlier: [Entry]) -> Bool {
  (every entry in entries { entry.key == key or earlier.has(entry) })
    and every entry in earlier { entry.key == key or entries.has(entry) }
}

// Whether an object is none of the survivors, has no hash, and takes just this many words.
pub spec fn Heap.is_new(self, object: Object, words: Int, before: Heap) -> Bool {
  @has(object)
    and @layout.end(object.address) == object.address + words
    and header.is_unhashed(@layout.head(object.address))
    and every at: Int {
      if @has_survived(at, before) { @new_address(at, before) != object.address }
    }
}

spec fn Heap.is_same_entry(self, entry: Entry, was: Entry, before: Heap) -> Bool {
  @has_survived(was.key, before)
    and entry.key == @new_address(was.key, before)
    and @is_same_value(entry.value, was.value, before)
}

// Whether two words are the same integer, both nil, or refer to the same object, which survived.
spec fn Heap.is_same_value(self, value: Word, was: Word, before: Heap) -> Bool {
  at = word.to_address(was)
  word.is_int(value) == word.is_int(was)
    and if word.is_int(was) {
      word.to_int(value) == word.to_int(was)
    } else if at == 0 {
      word.to_address(value) == 0
    } else {
      @has_survived(at, before)
        and word.to_address(value) == @new_address(at, before)
        and word.to_hint(value) == word.to_hint(was)
    }
}

// A call runs at most one collection, and the live map still says what that did.
spec fn Heap.has_survived(self, at: Int, before: Heap) -> Bool {
  before.layout.has(at) and (@collections == before.collections or @marker.live.keeps(at))
}

spec fn Heap.new_address(self, at: Int, before: Heap) -> Int {
  if @collections == before.collections { at } else { @marker.live.destination(at) }
}
