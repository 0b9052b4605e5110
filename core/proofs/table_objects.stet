// What holds of the tables that objects own, and how a collection leaves them.

part of table_objects

// The address of the object that owns a slot's table, or 0 if the slot is vacant.
pub spec fn TableObjects.owner(self, slot: Int) -> Int { word.to_address(peek(@owners, slot)) }

pub spec fn TableObjects.has_owner(self, address: Int) -> Bool {
  address != 0 and any slot: Int { @owner(slot) == address }
}

// A vacant slot is due only during the collection that freed it.
pub spec fn TableObjects.is_valid(self) -> Bool {
  @is_consistent() and every slot in @tables.due { @owner(slot) != 0 }
}

// Whether just the slots in use have owners, the directory lists just those, and each table whose
// owner is young is due.
spec fn TableObjects.is_consistent(self) -> Bool {
  @tables.is_valid()
    and @directory.young_end == @tables.young_end
    and @has_sound_directory()
    and every slot: Int {
      @tables.pool.has(slot) == (@owner(slot) != 0)
        and if 0 < @owner(slot) < @tables.young_end { @is_due(slot) }
    }
}

spec fn TableObjects.has_sound_directory(self) -> Bool {
  @directory.is_valid()
    and (every slot: Int {
      not word.is_int(peek(@owners, slot))
        and if @owner(slot) != 0 {
          any entry in @directory.entries {
            entry.key == @owner(slot) and word.to_int(entry.value) == slot
          }
        }
    })
    and every entry in @directory.entries {
      word.is_int(entry.value) and entry.key != 0 and @owner(word.to_int(entry.value)) == entry.key
    }
}

spec fn TableObjects.is_due(self, slot: Int) -> Bool {
  any due in @tables.due { due == slot }
}

// Whether the owners, the keys and the values refer only to these objects.
pub spec fn TableObjects.is_in(self, layout: Layout) -> Bool {
  @tables.is_in(layout) and every slot: Int { @owner(slot) == 0 or layout.has(@owner(slot)) }
}

// Whether a slot has the owner, the strength and the entries that it had.
pub spec fn TableObjects.has_kept(self, slot: Int, before: TableObjects) -> Bool {
  @has_kept_owner(slot, before) and @tables.entries(slot) == before.tables.entries(slot)
}

pub spec fn TableObjects.has_kept_owner(self, slot: Int, before: TableObjects) -> Bool {
  @owner(slot) == before.owner(slot) and @tables.is_strong(slot) == before.tables.is_strong(slot)
}

pub spec fn TableObjects.has_kept_all(self, before: TableObjects) -> Bool {
  @tables.young_end == before.tables.young_end and every slot: Int { @has_kept(slot, before) }
}

// Whether a vacant slot now has an empty table for this owner, and the others are as they were.
pub spec fn TableObjects.has_added(
  self,
  owner: Int,
  keys: KeyStrength,
  before: TableObjects,
) -> Bool {
  @tables.young_end == before.tables.young_end and @has_owner(owner) and every slot: Int {
    if @owner(slot) == owner {
      before.owner(slot) == 0
        and @tables.entries(slot).is_empty()
        and @tables.is_strong(slot) == (keys is :strong)
    } else {
      @has_kept(slot, before)
    }
  }
}

// Whether nothing has changed but one key's answer in one table.
pub spec fn TableObjects.has_changed(
  self,
  slot: Int,
  key: Int,
  answer: Word?,
  before: TableObjects,
) -> Bool {
  (entries, earlier) = (@tables.entries(slot), before.tables.entries(slot))
  @tables.agrees_but_for(slot, before.tables)
    and (every other: Int { @has_kept_owner(other, before) })
    and @has_answer(slot, key, answer)
    and (every entry in entries { entry.key == key or earlier.has(entry) })
    and every entry in earlier { entry.key == key or entries.has(entry) }
}

pub spec fn TableObjects.has_answer(self, slot: Int, key: Int, answer: Word?) -> Bool {
  (every entry in @tables.entries(slot) {
    if entry.key == key { answer == entry.value }
  }) and (answer is none or any entry in @tables.entries(slot) { entry.key == key })
}

pub spec fn TableObjects.can_mark(self, scope: Scope, marker: Marker, memory: [Word]) -> Bool {
  @is_valid() and @is_in(marker.live.layout) and @tables.can_mark(scope, marker, memory)
}

// Whether each table whose owner may die is due, and each whose owner survives has been marked.
pub spec fn TableObjects.is_marked(self, scope: Scope, live: LiveMap) -> Bool {
  @is_consistent() and @is_in(live.layout) and @tables.is_due_for(scope) and every slot: Int {
    if @owner(slot) != 0 {
      (@is_due(slot) or @owner(slot) >= live.condemned_end)
        and if live.keeps(@owner(slot)) { @tables.is_marked_at(slot, live) }
    }
  }
}

// Whether the tables are marked, and all their owners survive.
pub spec fn TableObjects.is_swept(self, scope: Scope, live: LiveMap) -> Bool {
  @is_marked(scope, live) and every slot: Int { @owner(slot) == 0 or live.keeps(@owner(slot)) }
}

// Whether just the tables whose owners survive are left.
pub spec fn TableObjects.has_kept_survivors(self, before: TableObjects, live: LiveMap) -> Bool {
  @tables.young_end == before.tables.young_end and every slot: Int {
    if live.keeps(before.owner(slot)) { @has_kept(slot, before) } else { @owner(slot) == 0 }
  }
}

pub spec fn TableObjects.has_room_for(self, scope: Scope) -> Bool {
  @tables.has_room_for(scope) and (@moves.size > 0 or @directory.count_in(scope) == 0)
}

pub spec fn TableObjects.can_repair(self, scope: Scope, live: LiveMap) -> Bool {
  @is_swept(scope, live)
    and @has_room_for(scope)
    and table_set.is_placed_for(live, scope, @tables.young_end)
}

// Whether each table has followed its owner, and has the entries of its live keys.
pub spec fn TableObjects.is_repaired(self, before: TableObjects, live: LiveMap) -> Bool {
  @is_valid() and @tables.young_end == before.tables.young_end and every slot: Int {
    @has_followed(slot, before, live)
      and @tables.is_strong(slot) == before.tables.is_strong(slot)
      and table_set.are_repaired(@tables.entries(slot), before.tables.entries(slot), live)
  }
}

spec fn TableObjects.has_followed(self, slot: Int, before: TableObjects, live: LiveMap) -> Bool {
  not word.is_int(peek(@owners, slot))
    and @owner(slot)
      == if before.owner(slot) == 0 { 0 } else { live.destination(before.owner(slot)) }
}

// A collection that has no table to visit leaves nothing to mark or to free.
pub proof fn none_need_marking(
  objects: TableObjects,
  scope: Scope,
  marker: Marker,
  memory: [Word],
) {
  require objects.can_mark(scope, marker, memory), marker.is_idle(), not objects.has_any_in(scope)
  claim objects.is_swept(scope, marker.live) and objects.has_kept_survivors(objects, marker.live)

  prove every slot: Int { objects.tables.is_marked_at(slot, marker.live) } by {
    table_set.one_is_marked(objects.tables, slot, scope, marker, memory)
  }
}

proof fn woken_tables_mark_all(
  objects: TableObjects,
  scope: Scope,
  marker: Marker,
  memory: [Word],
) {
  require objects.can_mark(scope, marker, memory), marker.is_idle()
  require objects.tables.is_due_for(scope)
  require scope is :young or every slot: Int { objects.owner(slot) == 0 or objects.is_due(slot) }
  require every slot in objects.tables.due {
    if objects.owner(slot) != 0 { marker.is_woken_with(objects.owner(slot), slot) }
  }

  require every slot in marker.woken { objects.tables.has_had_one(slot, scope, marker) }
  claim objects.is_marked(scope, marker.live)

  prove every slot: Int {
    if marker.live.keeps(objects.owner(slot)) { objects.tables.is_marked_at(slot, marker.live) }
  } by {
    table_set.one_is_marked(objects.tables, slot, scope, marker, memory)
  }
}

proof fn directory_follows(
  objects: TableObjects,
  before: TableObjects,
  scope: Scope,
  live: LiveMap,
) {
  require before.can_repair(scope, live), objects.directory.is_valid()
  require every slot: Int { objects.has_followed(slot, before, live) }
  require objects.directory.entries == table_set.forwarded_entries(before.directory.entries, live)
  claim objects.has_sound_directory()

  live_map.forwarding_follows(live, before.tables.young_end)
}
