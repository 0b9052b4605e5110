// Why every table comes through a collection with the entries of its live keys, and no others.

part of table_set

// Whether these are the entries whose keys survived, with their keys and values moved.
pub spec fn are_repaired(entries: [Entry], before: [Entry], live: LiveMap) -> Bool {
  (every was in before {
    if live.keeps(was.key) { entries.has(forwarded_entry(was, live)) }
  })
    and every entry in entries {
      any was in before { live.keeps(was.key) and entry == forwarded_entry(was, live) }
    }
}

pub spec fn TableSet.can_repair(self, scope: Scope, live: LiveMap) -> Bool {
  @is_valid()
    and @is_due_for(scope)
    and @has_room_for(scope)
    and @is_in(live.layout)
    and @is_marked(live)
    and is_placed_for(live, scope, @young_end)
}

// Whether the objects in a scope are those that were collected, and the survivors will all be old.
pub spec fn is_placed_for(live: LiveMap, scope: Scope, young_end: Int) -> Bool {
  live.is_one_to_one(young_end) and every at: Int {
    if live.layout.has(at) {
      (at < live.condemned_end) == (scope is :full or at < young_end)
    }
  }
}

pub spec fn TableSet.has_only_reserved(self, before: TableSet) -> Bool {
  identical(self, TableSet { ..before, moves: @moves })
}

pub spec fn TableSet.has_room_for(self, scope: Scope) -> Bool {
  @moves.size > 0 or every slot in @due { @has_nothing_in(slot, scope) }
}

spec fn TableSet.has_nothing_in(self, slot: Size, scope: Scope) -> Bool {
  slot < @slots.size and @slots[slot].table.count_in(scope) == 0
}

spec fn Slot.can_repair(self, scope: Scope, live: LiveMap) -> Bool {
  @table.is_valid()
    and are_in(@table.entries, live.layout)
    and is_placed_for(live, scope, @table.young_end)
    and every entry in @table.entries {
      if @keys is :strong or live.keeps(entry.key) {
        live.keeps(entry.key) and live.keeps_value(entry.value)
      }
    }
}

spec fn Slot.is_repaired(self, before: Slot, live: LiveMap) -> Bool {
  not @is_due
    and @keys == before.keys
    and @table.is_valid()
    and @table.young_end == before.table.young_end
    and @table.count_in(:young) == 0
    and are_repaired(@table.entries, before.table.entries, live)
}

proof fn outcome_is_allowed(table: AddressTable, scope: Scope, live: LiveMap) {
  require table.can_relocate(scope), is_placed_for(live, scope, table.young_end)
  require every entry in table.entries { live.keeps(entry.key) and live.keeps_value(entry.value) }
  claim table.can_become(scope, forwarded_entries(table.entries, live))
}

proof fn others_need_no_repair(tables: TableSet, scope: Scope, live: LiveMap) {
  require tables.can_repair(scope, live)
  claim every at in 0..tables.slots.size {
    tables.slots[at].is_due or tables.slots[at].is_repaired(tables.slots[at], live)
  }
}

pub spec fn forwarded_entries(entries: [Entry], live: LiveMap) -> [Entry] {
  entries.map(entry => forwarded_entry(entry, live))
}

pub spec fn forwarded_entry(entry: Entry, live: LiveMap) -> Entry {
  key = word.to_address(live.forwarded(word.of_address(entry.key)))
  Entry { key, value: live.forwarded(entry.value) }
}

spec fn dead_keys(entries: [Entry], live: LiveMap) -> [Address] {
  entries
    .map(entry => entry.key)
    .filter(key => key < live.condemned_end and not live.marks().live.has(key))
}
