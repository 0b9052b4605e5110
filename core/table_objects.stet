// The tables that belong to heap objects, and their share of a collection.
//
// Nothing in an object says that it has a table. A directory that's keyed by address leads from the
// object to its table, so no object pays a word for this, and one moves like any other.

part proofs/table_objects

import ./address_table { AddressTable, Move }
import ./evacuation { Scope }
import ./live_map { LiveMap }
import ./marker { Marker }
import ./proofs/layout { Layout }
import ./table_set { Counts, KeyStrength, TableSet }
import ./word { Address, Word, peek }

// A table gives back its spare memory once it has had this many times the entries that it has now.
// Only those count toward doubling, so dead tables that had been emptied would otherwise pile up.
const shrink_factor = 4

// Even an empty table takes about as much memory as this many entries.
const table_weight = 8

pub type TableObjects {
  // A table is due while its owner is young, so a collection comes to each one that it could free.
  pub readonly tables: TableSet,
  // For each slot of `tables`, a reference to the object that owns it, or nil if it's vacant.
  owners: List<Word> = [],
  // For each slot, the most entries that its table has had since it was made or last shrank.
  peaks: List<Size> = [],
  // Gives each owner's slot, as an integer.
  directory: AddressTable,
  // Room for the list of moves that the directory receives.
  moves: List<Move> = [],
  // What tables and entries have added to `weight` since the last collection, even if they've gone.
  pub readonly added_weight: Size = 0,
}

pub fn TableObjects.new(young_end: Address) -> TableObjects {
  claim result.is_valid() and result.tables.young_end == young_end
  claim every slot: Int {
    result.owner(slot) == 0 and result.tables.entries(slot).is_empty()
  }

  TableObjects { tables: TableSet(young_end), directory: AddressTable(young_end) }
}

// Gives a new object an empty table.
pub fn TableObjects.add(edit self, owner: Address, keys: KeyStrength) {
  claim if (old self).is_valid() and owner != 0 and not (old self).has_owner(owner) {
    @is_valid() and @has_added(owner, keys, old self)
  }

  slot = @tables.add(keys)
  @owners.grow_to(slot + 1, word.nil)
  @owners[slot] = word.of_address(owner)
  @peaks.grow_to(slot + 1, 0)
  @peaks[slot] = 0
  @directory.put(owner, word.of_int(slot))
  @added_weight += table_weight
  if owner < @tables.young_end { @tables.make_due(slot) }
}

// Returns the slot of an object's table, or none if it's an ordinary object.
pub inline fn TableObjects.slot_of(self, owner: Address) -> Size? {
  claim if @is_valid() { (result is not none) == @has_owner(owner) }
  claim if @is_valid() and result is some(found) {
    every slot: Int { (@owner(slot) == owner) == (slot == found) }
  }

  word.to_int(try @directory.get(owner))
}

pub inline fn TableObjects.put(edit self, slot: Size, key: Address, value: Word) {
  claim if (old self).is_valid() { @is_valid() and @has_changed(slot, key, value, old self) }

  count_before = @tables.entry_count
  @tables.put(slot, key, value)
  @added_weight += @tables.entry_count - count_before
  @peaks[slot] = max(@peaks[slot], @tables.table(slot).entries.size)
}

pub inline fn TableObjects.remove(edit self, slot: Size, key: Address) -> Word? {
  claim if (old self).is_valid() { @is_valid() and @has_changed(slot, key, none, old self) }
  claim if (old self).is_valid() { (old self).has_answer(slot, key, result) }

  value = try @tables.remove(slot, key)
  @shrink_if_sparse(slot)
  value
}

// What the tables count as toward doubling, in words.
pub fn TableObjects.weight(self) -> Int {
  @tables.entry_count + table_weight * @directory.entries.size
}

// Whether a collection has to visit any table.
pub fn TableObjects.has_any_in(self, scope: Scope) -> Bool {
  if scope is :full { not @directory.entries.is_empty() } else { not @tables.due.is_empty() }
}

// Marks whatever the surviving owners' tables keep alive, and all that can be reached from that.
// Each table waits for its owner, so it's gone through at most once, however deeply they nest.
pub fn TableObjects.mark(edit self, scope: Scope, edit marker: Marker, edit memory: [Word]) {
  spec is_sound = (old self).can_mark(scope, old marker, old memory)

  claim marker.is_idle() and @has_kept_all(old self)
  claim if is_sound { marker.is_sound(memory) and marker.follows_from(old marker) }
  claim if is_sound { @is_marked(scope, marker.live) }

  if scope is :full { @tables.make_all_due() }
  for position, slot in @tables.due {
    invariant if is_sound { marker.is_sound(memory) and marker.follows_from(old marker) }
    invariant if is_sound {
      every earlier in @tables.due[..position] { marker.is_woken_with(@owner(earlier), earlier) }
    }

    marker.wake_if_owner_survives(edit memory, word.to_address(@owners[slot]), slot)
  }

  spec waiting = marker
  marker.keep_reachable(edit memory)
  var done = 0
  while done < marker.woken.size {
    invariant if is_sound { marker.is_sound(memory) and marker.follows_from(waiting) }
    invariant done < marker.woken.size or marker.is_idle()
    invariant if is_sound {
      every at, slot in marker.woken {
        if at < done { @tables.has_had_one(slot, scope, marker) }
      }
    }

    @tables.mark_one(marker.woken[done], scope, edit marker, edit memory)
    done += 1
    if done >= marker.woken.size { marker.keep_reachable(edit memory) }
  }

  proof if is_sound { woken_tables_mark_all(self, scope, marker, memory) }
}

// Frees the tables whose owners weren't marked, and returns how many.
pub fn TableObjects.free_dead(edit self, scope: ProofOnly<Scope>, live: LiveMap) -> Size {
  spec is_sound = (old self).is_marked(scope, live)

  claim if is_sound {
    @is_swept(scope, live) and @has_kept_survivors(old self, live)
  }

  var freed = 0
  for position in 0..@tables.due.size {
    invariant if is_sound { @is_consistent() and @tables.is_due_for(scope) }
    invariant if is_sound {
      every other: Int {
        @has_kept(other, old self)
          or not live.keeps((old self).owner(other))
            and @owner(other) == 0
            and @tables.entries(other).is_empty()
      }
    }

    invariant if is_sound {
      every earlier in @tables.due[..position] {
        @owner(earlier) == 0 or live.keeps(@owner(earlier))
      }
    }

    slot = @tables.due[position]
    if live.survives(word.to_address(@owners[slot])) { continue }
    @free(slot)
    freed += 1
  }

  freed
}

// Takes all the memory that repairing the tables and the directory could need.
pub fn TableObjects.reserve(edit self, scope: Scope) {
  claim identical((@owners, @directory), (old @owners, old @directory)) and @has_room_for(scope)
  claim @tables.has_only_reserved(old @tables)

  @tables.reserve(scope)
  table_set.reserve_moves(edit @moves, @directory, scope)
}

// Follows the owners that moved, and repairs their tables. The directory's entries aren't counted.
pub simd fn TableObjects.repair(edit self, scope: Scope, live: LiveMap) -> Counts {
  spec is_sound = (old self).can_repair(scope, live)

  claim if is_sound { @is_repaired(old self, live) }

  @added_weight = 0
  proof if is_sound { live_map.forwarding_follows(live, @tables.young_end) }

  live.relocate_at(edit @owners, @tables.due)
  prove if is_sound {
    every slot: Int { @has_followed(slot, old self, live) }
  }

  _ = table_set.relocate(edit @directory, scope, live, edit @moves)
  proof if is_sound { directory_follows(self, old self, scope, live) }
  @tables.repair(scope, live)
}

// Returns the slots of the weak tables that the collection under way may leave with far fewer
// entries. Shrinking visits every entry, so one whose entries are mostly out of scope is left out.
pub fn TableObjects.thinning_tables(self, scope: Scope) -> List<Size> {
  // There are usually none, and `filter` would allocate even then.
  var slots = List<Size>()
  for slot in @tables.due {
    table = @tables.table(slot)
    if @tables.keys(slot) is :weak and 2 * table.count_in(scope) > table.entries.size {
      slots.push(slot)
    }
  }

  slots
}

// Shrinks those of them that did lose most of their keys.
pub fn TableObjects.shrink_thinned(edit self, slots: [Size]) {
  claim @has_kept_all(old self) and if (old self).is_valid() { @is_valid() }

  for slot in slots { @shrink_if_sparse(slot) }
}

fn TableObjects.shrink_if_sparse(edit self, slot: Size) {
  claim @has_kept_all(old self) and if (old self).is_valid() { @is_valid() }

  size = @tables.table(slot).entries.size
  if @peaks[slot] <= shrink_factor * (size + 1) { return }
  @tables.shrink(slot)
  @peaks[slot] = size
}

fn TableObjects.free(edit self, slot: Size) {
  claim if (old self).is_consistent() { @is_consistent() }
  claim @owner(slot) == 0 and @tables.entries(slot).is_empty()
  claim every other: Int { other == slot or @has_kept(other, old self) }
  claim if (old self).tables.is_due_for(:full) { @tables.is_due_for(:full) }

  _ = @directory.remove(word.to_address(@owners[slot]))
  @owners[slot] = word.nil
  @tables.release(slot)
}
