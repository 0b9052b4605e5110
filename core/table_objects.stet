// The tables that belong to heap objects, and their share of a collection.
//
// Nothing in an object says that it has a table. A directory that's keyed by address leads from the
// object to its table, so no object pays a word for this, and one moves like any other.

import ./address_table { AddressTable, Move }
import ./evacuation { Scope }
import ./live_map { LiveMap }
import ./marker { Marker }
import ./table_set { Counts, KeyStrength, TableSet }
import ./word { Address, Word }

// A table gives back its spare memory once it has had this many times the entries that it has now.
// Only those count toward doubling, so dead tables that had been emptied would otherwise pile up.
const shrink_factor = 4

// Even an empty table takes about as much memory as this many entries.
const table_weight = 8

pub type TableObjects {
  // A table is due while its owner is young, so a collection comes to each one that it could free.
  pub readonly tables: TableSet,
  // For each slot of `tables`, a reference to the object that owns it, or nil if it's vacant.
  owners: List<Word> = [],
  // For each slot, the most entries that its table has had since it was made or last shrank.
  peaks: List<Size> = [],
  // The weak tables that the collection under way may leave with far fewer entries.
  thinning: List<Size> = [],
  // Gives each owner's slot, as an integer.
  directory: AddressTable,
  // Room for the list of moves that the directory receives.
  moves: List<Move> = [],
  // How many entries have been added since the last collection, even if they've been removed.
  pub readonly added_entries: Size = 0,
}

pub fn TableObjects.new(young_end: Address) -> TableObjects {
  TableObjects { tables: TableSet(young_end), directory: AddressTable(young_end) }
}

// Gives a new object an empty table.
pub fn TableObjects.add(edit self, owner: Address, keys: KeyStrength) {
  slot = @tables.add(keys)
  @owners.grow_to(slot + 1, word.nil)
  @owners[slot] = word.of_object(owner, 0)
  @peaks.grow_to(slot + 1, 0)
  @peaks[slot] = 0
  @directory.put(owner, word.of_int(slot))
  if owner < @tables.young_end { @tables.mark_due(slot) }
}

// Returns the slot of an object's table, or none if it's an ordinary object.
pub inline fn TableObjects.slot_of(self, owner: Address) -> Size? {
  word.to_int(try @directory.get(owner))
}

pub inline fn TableObjects.put(edit self, slot: Size, key: Address, value: Word) {
  count_before = @tables.entry_count
  @tables.put(slot, key, value)
  @added_entries += @tables.entry_count - count_before
  @peaks[slot] = max(@peaks[slot], @tables.table(slot).entries.size)
}

pub inline fn TableObjects.remove(edit self, slot: Size, key: Address) -> Word? {
  value = try @tables.remove(slot, key)
  @shrink_if_sparse(slot)
  value
}

// What the tables count as toward doubling, in words.
pub fn TableObjects.weight(self) -> Int {
  @tables.entry_count + table_weight * @directory.entries.size
}

// Whether a collection has to visit any table.
pub fn TableObjects.has_any_in(self, scope: Scope) -> Bool {
  if scope is :full { not @directory.entries.is_empty() } else { not @tables.due.is_empty() }
}

// Marks whatever the surviving owners' tables keep alive, and all that can be reached from that.
// Each table waits for its owner, so it's gone through at most once, however deeply they nest.
pub fn TableObjects.mark(edit self, scope: Scope, edit marker: Marker, edit memory: [Word]) {
  if scope is :full { @tables.mark_all_due() }
  for slot in @tables.due {
    marker.wake_if_owner_survives(edit memory, word.to_address(@owners[slot]), slot)
  }

  var done = 0
  loop {
    marker.keep_reachable(edit memory)
    if done == marker.woken.size { return }
    while done < marker.woken.size {
      @tables.mark_one(marker.woken[done], scope, edit marker, edit memory)
      done += 1
    }
  }
}

// Frees the tables whose owners weren't marked, and returns how many.
pub fn TableObjects.free_dead(edit self, live: LiveMap) -> Size {
  var freed = 0
  for position in 0..@tables.due.size {
    slot = @tables.due[position]
    if live.survives(word.to_address(@owners[slot])) { continue }
    @free(slot)
    freed += 1
  }

  freed
}

// Takes all the memory that repairing the tables and the directory could need, and lists the tables
// for `shrink_thinned`.
pub fn TableObjects.reserve(edit self, scope: Scope) {
  @tables.reserve(scope)
  table_set.reserve_moves(edit @moves, @directory, scope)
  for slot in @tables.due {
    // Shrinking visits every entry, so a table whose entries are mostly out of scope is left alone.
    table = @tables.table(slot)
    if @tables.keys(slot) is :weak and 2 * table.count_in(scope) > table.entries.size {
      @thinning.push(slot)
    }
  }
}

// Follows the owners that moved, and repairs their tables. The directory's entries aren't counted.
pub simd fn TableObjects.repair(edit self, scope: Scope, live: LiveMap) -> Counts {
  @added_entries = 0
  live.relocate_at(edit @owners, @tables.due)
  _ = table_set.relocate(edit @directory, scope, live, edit @moves)
  @tables.repair(scope, live)
}

// Shrinks the tables that lost most of their keys. That may allocate, so it comes after the move.
pub fn TableObjects.shrink_thinned(edit self) {
  for slot in @thinning.take() { @shrink_if_sparse(slot) }
}

fn TableObjects.shrink_if_sparse(edit self, slot: Size) {
  size = @tables.table(slot).entries.size
  if @peaks[slot] <= shrink_factor * (size + 1) { return }
  @tables.shrink(slot)
  @peaks[slot] = size
}

fn TableObjects.free(edit self, slot: Size) {
  _ = @directory.remove(word.to_address(@owners[slot]))
  @owners[slot] = word.nil
  @tables.release(slot)
}
