// What holds of a heap's tables, and why marking keeps all that they keep alive.

part of table_set

pub spec fn TableSet.entries(self, slot: Int) -> [Entry] {
  if 0 <= slot < @slots.size { @slots[slot].table.entries } else { [] }
}

pub spec fn TableSet.is_strong(self, slot: Int) -> Bool { @slots.get(slot)?.keys is some(:strong) }

pub spec fn TableSet.has_entries_of(self, before: TableSet) -> Bool {
  @young_end == before.young_end and every slot: Int { @entries(slot) == before.entries(slot) }
}

pub spec fn TableSet.agrees_but_for(self, slot: Int, before: TableSet) -> Bool {
  @young_end == before.young_end
    and every other: Int { other == slot or @entries(other) == before.entries(other) }
}

// Whether every table is as strong or as weak as it was.
pub spec fn TableSet.has_strengths_of(self, before: TableSet) -> Bool {
  every slot: Int { @is_strong(slot) == before.is_strong(slot) }
}

pub spec fn TableSet.has_tables_of(self, before: TableSet) -> Bool {
  @young_end == before.young_end and @slots.size == before.slots.size and every at, slot in @slots {
    identical(slot.table, before.slots[at].table) and slot.keys == before.slots[at].keys
  }
}

// Whether every table is valid, each that has an entry is in use, and each that has a young entry
// is listed as due, once.
pub spec fn TableSet.is_valid(self) -> Bool {
  (every at, slot in @slots {
    slot.table.is_valid()
      and slot.table.young_end == @young_end
      and (@pool.has(at) or slot.table.entries.is_empty())
      and slot.is_due == @due.has(at)
      and (slot.is_due or slot.table.count_in(:young) == 0)
  })
    and every at, slot in @due {
      slot < @slots.size and every earlier in 0..at { @due[earlier] != slot }
    }
}

// Whether the tables that were due still are, and any others that are due are in use.
pub spec fn TableSet.has_made_due(self, before: TableSet) -> Bool {
  before.due.is_prefix_of(@due) and every slot in @due { before.due.has(slot) or @pool.has(slot) }
}

pub spec fn TableSet.is_due_for(self, scope: Scope) -> Bool {
  scope is :young or every slot in @slots { slot.is_due or slot.table.entries.is_empty() }
}

// Whether the keys and the values refer only to these objects.
pub spec fn TableSet.is_in(self, layout: Layout) -> Bool {
  every slot: Int { are_in(@entries(slot), layout) }
}

pub spec fn are_in(entries: [Entry], layout: Layout) -> Bool {
  every entry in entries { layout.has(entry.key) and layout.is_value(entry.value) }
}

pub spec fn TableSet.can_mark(self, scope: Scope, marker: Marker, memory: [Word]) -> Bool {
  @is_valid()
    and @is_in(marker.live.layout)
    and marker.is_sound(memory)
    and (scope is :full or marker.live.condemned_end <= @young_end)
}

pub spec fn TableSet.is_marked(self, live: LiveMap) -> Bool {
  every slot: Int { @is_marked_at(slot, live) }
}

// Whether every strong key of a table survives, and so does the value of every key that does.
pub spec fn TableSet.is_marked_at(self, slot: Int, live: LiveMap) -> Bool {
  every entry in @entries(slot) {
    if @is_strong(slot) or live.keeps(entry.key) {
      live.keeps(entry.key) and live.keeps_value(entry.value)
    }
  }
}

// Whether the marker has been given all that the strong tables keep alive.
pub spec fn TableSet.has_had_strong(self, scope: Scope, marker: Marker) -> Bool {
  @has_had(:keep_strong, scope, marker, @due.size)
}

// Whether every table will be marked once the marker is idle, whatever else it marks until then.
pub spec fn TableSet.has_had_all(self, scope: Scope, marker: Marker) -> Bool {
  @has_had_strong(scope, marker) and @has_had(:wait_for_keys, scope, marker, @due.size)
}

// The same, of one table.
pub spec fn TableSet.has_had_one(self, slot: Int, scope: Scope, marker: Marker) -> Bool {
  if 0 <= slot < @slots.size {
    round: Round = if @is_strong(slot) { :keep_strong } else { :wait_for_keys }
    have_had(@slots[slot].table.entries_in(scope), round, marker)
  }
}

// Whether a round has dealt with the first tables that are due.
spec fn TableSet.has_had(self, round: Round, scope: Scope, marker: Marker, count: Int) -> Bool {
  every at, slot in @due {
    if at < count
        and slot < @slots.size
        and (@slots[slot].keys is :strong) == (round is :keep_strong) {
      have_had(@slots[slot].table.entries_in(scope), round, marker)
    }
  }
}

spec fn have_had(entries: [Entry], round: Round, marker: Marker) -> Bool {
  every entry in entries {
    match round {
      :keep_strong => marker.is_kept(word.of_address(entry.key)) and marker.is_kept(entry.value)
      :keep_values_of_live_keys => not marker.live.keeps(entry.key) or marker.is_kept(entry.value)
      :wait_for_keys => marker.is_kept_with(entry.key, entry.value)
    }
  }
}

proof fn rounds_mark_all(
  tables: TableSet,
  scope: Scope,
  marker: Marker,
  memory: [Word],
  last: Round,
) {
  require tables.can_mark(scope, marker, memory), tables.is_due_for(scope), marker.is_idle()
  require tables.has_had_strong(scope, marker)
  require last is not :keep_strong, tables.has_had(last, scope, marker, tables.due.size)
  claim tables.is_marked(marker.live)

  prove every slot in 0..tables.slots.size {
    every entry in tables.entries(slot) {
      if tables.is_strong(slot) or marker.live.keeps(entry.key) {
        marker.live.keeps(entry.key) and marker.live.keeps_value(entry.value)
      }
    }
  } by {
    address_table.visits_its_scope(tables.slots[slot].table, scope)
  }
}

pub proof fn waiting_marks_all(
  tables: TableSet,
  scope: Scope,
  marker: Marker,
  earlier: Marker,
  memory: [Word],
) {
  require tables.can_mark(scope, marker, memory), tables.is_due_for(scope), marker.is_idle()
  require tables.has_had_all(scope, earlier), marker.follows_from(earlier)
  claim tables.is_marked(marker.live)

  rounds_mark_all(tables, scope, marker, memory, :wait_for_keys)
}

// A table that isn't due has nothing to mark.
pub proof fn one_is_marked(
  tables: TableSet,
  slot: Int,
  scope: Scope,
  marker: Marker,
  memory: [Word],
) {
  require tables.can_mark(scope, marker, memory), marker.is_idle()
  claim if tables.has_had_one(slot, scope, marker)
      or scope is :young and every due in tables.due { due != slot } {
    tables.is_marked_at(slot, marker.live)
  }

  if 0 <= slot < tables.slots.size {
    address_table.visits_its_scope(tables.slots[slot].table, scope)
  }
}
