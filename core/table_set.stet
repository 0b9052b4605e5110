// A set of address tables, and their share of a collection.

part proofs/table_marking, proofs/table_repair

import ./address_table { AddressTable, Entry, Move }
import ./evacuation { Scope }
import ./live_map { LiveMap }
import ./marker { Marker }
import ./proofs/layout { Layout }
import ./slot_pool { SlotPool }
import ./word { Address, Word }

pub type KeyStrength = strong | weak

// What a round of marking does with each entry of the strong tables, or of the weak ones.
type Round = keep_strong | keep_values_of_live_keys | wait_for_keys

// A table gets its list of moves in pieces of this size, which stay in the cache.
const moves_at_once = 1024

type Slot { table: AddressTable, keys: KeyStrength = :strong, is_due: Bool = false }

pub type TableSet {
  pub readonly young_end: Address,
  slots: List<Slot> = [],
  pub readonly pool: SlotPool = SlotPool(),
  // The entries of all the tables, so that counting them needn't visit each table.
  pub readonly entry_count: Size = 0,
  // The slots that the next collection has to visit. A young one never looks at the rest.
  pub readonly due: List<Size> = [],
  // Room for the list that a table receives. The tables take turns with it.
  moves: List<Move> = [],
}

// What a collection did to the tables' entries.
pub data Counts { visited: Int = 0, repaired: Int = 0, dropped: Int = 0 }

pub fn TableSet.new(young_end: Address) -> TableSet {
  claim result.is_valid() and result.young_end == young_end
  claim every slot: Int { result.entries(slot).is_empty() }

  TableSet { young_end }
}

// Adds an empty table, and returns its slot.
pub fn TableSet.add(edit self, keys: KeyStrength) -> Size {
  claim if (old self).is_valid() { @is_valid() }
  claim @has_entries_of(old self) and @is_strong(result) == (keys is :strong)
  claim if (old self).is_valid() { @entries(result).is_empty() }
  claim not (old @pool).has(result)
  claim every slot: Int {
    slot == result or @is_strong(slot) == (old self).is_strong(slot)
  }

  claim every slot: Int { @pool.has(slot) == (slot == result or (old @pool).has(slot)) }

  slot = @pool.acquire()
  if slot == @slots.size { @slots.push(Slot { table: AddressTable(@young_end) }) }
  @slots[slot].keys = keys
  slot
}

pub fn TableSet.release(edit self, slot: Size) {
  claim if (old self).is_valid() { @is_valid() }
  claim @entries(slot).is_empty() and @agrees_but_for(slot, old self)
  claim @has_strengths_of(old self)
  claim if (old self).is_due_for(:full) { @is_due_for(:full) }
  claim every other: Int {
    @pool.has(other) == (other != slot and (old @pool).has(other))
  }

  @entry_count -= @table(slot).entries.size
  @slots[slot].table = AddressTable(@young_end)
  @pool.release(slot)
}

pub fn TableSet.table(self, slot: Size) -> read AddressTable { @slots[slot].table }

pub fn TableSet.keys(self, slot: Size) -> KeyStrength { @slots[slot].keys }

pub inline fn TableSet.put(edit self, slot: Size, key: Address, value: Word) {
  claim if (old self).is_valid() {
    @is_valid() and @table(slot).has_changed(key, value, (old self).table(slot))
  }

  claim @agrees_but_for(slot, old self) and @has_strengths_of(old self)
  claim @has_made_due(old self)

  if not @pool.has(slot) { panic("the table isn't one of this heap's") }
  size_before = @table(slot).entries.size
  @slots[slot].table.put(key, value)
  @entry_count += @table(slot).entries.size - size_before
  if @slots[slot].table.count_in(:young) > 0 { @make_due(slot) }
}

pub inline fn TableSet.remove(edit self, slot: Size, key: Address) -> Word? {
  claim if (old self).is_valid() {
    @is_valid() and @table(slot).has_changed(key, none, (old self).table(slot))
  }

  claim if (old self).is_valid() { (old self).table(slot).has_answer(key, result) }
  claim @agrees_but_for(slot, old self) and @has_strengths_of(old self)

  value = try @slots[slot].table.remove(key)
  @entry_count -= 1
  value
}

pub fn TableSet.shrink(edit self, slot: Size) {
  claim if (old self).is_valid() { @is_valid() }
  claim @has_entries_of(old self) and @has_strengths_of(old self)

  @slots[slot].table.shrink()
}

// Marks whatever the strong tables keep alive, and all that can be reached from that or from the
// roots. `settle_weak` or `wait_for_weak_keys` then deals with the weak ones.
pub fn TableSet.mark_strong(edit self, scope: Scope, edit marker: Marker, edit memory: [Word]) {
  spec is_sound = (old self).can_mark(scope, old marker, old memory)

  claim marker.is_idle() and @has_tables_of(old self)
  claim if is_sound { marker.is_sound(memory) and marker.follows_from(old marker) }
  claim if is_sound {
    @is_valid() and @is_due_for(scope) and @has_had_strong(scope, marker)
  }

  if scope is :full { @make_all_due() }
  _ = @run_round(:keep_strong, scope, edit marker, edit memory)
  marker.keep_reachable(edit memory)
}

// Marks the values of the weak keys that are known to survive, and returns whether that settled
// them all. A round or two usually does. Its answer is no use if more keys may be marked afterward.
pub fn TableSet.settle_weak(self, scope: Scope, edit marker: Marker, edit memory: [Word]) -> Bool {
  spec is_sound = @can_mark(scope, old marker, old memory)
    and @is_due_for(scope)
    and @has_had_strong(scope, old marker)
    and (old marker).is_idle()

  claim if (old marker).is_idle() { marker.is_idle() }
  claim if is_sound { marker.is_sound(memory) and marker.follows_from(old marker) }
  claim if is_sound {
    @has_had_strong(scope, marker) and if result { @is_marked(marker.live) }
  }

  for _ in 0..2 {
    invariant if is_sound { marker.is_sound(memory) and marker.follows_from(old marker) }

    if @run_round(:keep_values_of_live_keys, scope, edit marker, edit memory) {
      proof if is_sound {
        rounds_mark_all(self, scope, marker, memory, :keep_values_of_live_keys)
      }

      return true
    }

    marker.keep_reachable(edit memory)
  }

  false
}

// Has each weak entry's value wait for its key, so that it's kept whenever the key is marked.
pub fn TableSet.wait_for_weak_keys(self, scope: Scope, edit marker: Marker, edit memory: [Word]) {
  spec is_sound = @can_mark(scope, old marker, old memory) and @has_had_strong(scope, old marker)

  claim if is_sound { marker.is_sound(memory) and marker.follows_from(old marker) }
  claim if is_sound { @has_had_all(scope, marker) }

  _ = @run_round(:wait_for_keys, scope, edit marker, edit memory)
}

// Keeps whatever one table keeps alive. A weak entry's value waits for its key.
pub fn TableSet.mark_one(self, slot: Size, scope: Scope, edit marker: Marker, edit memory: [Word]) {
  spec is_sound = @can_mark(scope, old marker, old memory)

  claim if is_sound { marker.is_sound(memory) and marker.follows_from(old marker) }
  claim if is_sound { @has_had_one(slot, scope, marker) }

  round: Round = if @keys(slot) is :strong { :keep_strong } else { :wait_for_keys }
  proof if is_sound and slot < @slots.size {
    address_table.visits_its_scope(@slots[slot].table, scope)
  }

  _ = mark_entries(@table(slot), round, scope, edit marker, edit memory)
}

// Takes all the memory that repairing the tables could need.
pub fn TableSet.reserve(edit self, scope: Scope) {
  claim @has_only_reserved(old self) and @has_room_for(scope)

  for slot in @due { reserve_moves(edit @moves, @slots[slot].table, scope) }
}

// Makes room for the list of moves that one table will receive.
pub fn reserve_moves(edit moves: List<Move>, table: AddressTable, scope: Scope) {
  claim moves.size >= old moves.size and (moves.size > 0 or table.count_in(scope) == 0)

  moves.grow_to(min(table.count_in(scope), moves_at_once), Move { entry: 0, to: 0 })
}

// Drops the entries whose weak keys died, and gives each table the list of its entries that moved.
pub simd fn TableSet.repair(edit self, scope: Scope, live: LiveMap) -> Counts {
  spec is_sound = (old self).can_repair(scope, live)

  claim @young_end == old @young_end and @due.is_empty()
  claim if is_sound { @has_strengths_of(old self) }
  claim if is_sound {
    @is_valid() and every slot: Int { are_repaired(@entries(slot), (old self).entries(slot), live) }
  }

  var counts = Counts {}
  for done, slot in @due {
    invariant @moves.size == old @moves.size and @slots.size == old @slots.size
    invariant if is_sound {
      every at, other in @slots {
        if @due[..done].has(at) {
          other.is_repaired((old @slots)[at], live)
        } else {
          identical(other, (old @slots)[at])
        }
      }
    }

    @slots[slot].repair(scope, live, edit @moves, edit counts)
  }

  proof if is_sound { others_need_no_repair(old self, scope, live) }
  @due.clear()
  @entry_count -= counts.dropped
  counts
}

inline fn Slot.repair(
  edit self,
  scope: Scope,
  live: LiveMap,
  edit moves: [Move],
  edit counts: Counts,
) {
  spec is_sound =
    (old self).can_repair(scope, live) and (moves.size > 0 or (old @table).count_in(scope) == 0)

  claim if is_sound { @is_repaired(old self, live) }

  proof if is_sound { address_table.visits_its_scope(@table, scope) }
  @is_due = false
  counts.visited += @table.count_in(scope)
  if @keys is :weak {
    counts.dropped += @table.drop_dead(
      scope,
      key => live.survives(key),
      proof_only(dead_keys(@table.entries, live)),
    )
  }

  counts.repaired += relocate(edit @table, scope, live, edit moves)
}

// Updates a table whose keys and values all survived, and returns how many keys moved.
pub inline fn relocate(
  edit table: AddressTable,
  scope: Scope,
  live: LiveMap,
  edit moves: [Move],
) -> Size {
  spec outcome = forwarded_entries((old table).entries, live)
  spec is_sound = (old table).can_relocate(scope)
    and is_placed_for(live, scope, old table.young_end)
    and (moves.size > 0 or (old table).count_in(scope) == 0)
    and every entry in old table.entries { live.keeps(entry.key) and live.keeps_value(entry.value) }

  claim if is_sound { table.is_valid() and table.entries == outcome }
  claim table.count_in(:young) == 0

  proof if is_sound { outcome_is_allowed(table, scope, live) }
  table.relocate(scope, edit moves, value => live.relocated(value), proof_only(outcome))
}

// Returns whether it's sure that there was nothing to do.
inline fn TableSet.run_round(
  self,
  round: Round,
  scope: Scope,
  edit marker: Marker,
  edit memory: [Word],
) -> Bool {
  spec is_sound = @can_mark(scope, old marker, old memory)

  claim if result { identical(marker, old marker) }
  claim if is_sound { marker.is_sound(memory) and marker.follows_from(old marker) }
  claim if is_sound and (result or round is not :keep_values_of_live_keys) {
    @has_had(round, scope, marker, @due.size)
  }

  var is_settled = true
  for done, slot in @due {
    invariant if is_sound { marker.is_sound(memory) and marker.follows_from(old marker) }
    invariant if is_sound and (is_settled or round is not :keep_values_of_live_keys) {
      @has_had(round, scope, marker, done)
    }

    if (@slots[slot].keys is :strong) != (round is :keep_strong) { continue }
    table = @slots[slot].table
    proof if is_sound { address_table.visits_its_scope(table, scope) }
    if not mark_entries(table, round, scope, edit marker, edit memory) { is_settled = false }
  }

  is_settled
}

inline fn mark_entries(
  table: AddressTable,
  round: Round,
  scope: Scope,
  edit marker: Marker,
  edit memory: [Word],
) -> Bool {
  spec entries = table.entries_in(scope)
  spec is_sound = (old marker).is_sound(old memory) and are_in(entries, (old marker).live.layout)

  claim if result { identical(marker, old marker) }
  claim if is_sound { marker.is_sound(memory) and marker.follows_from(old marker) }
  claim if is_sound and (result or round is not :keep_values_of_live_keys) {
    have_had(entries, round, marker)
  }

  var is_settled = true
  for at in 0..table.count_in(scope) {
    invariant if is_sound { marker.is_sound(memory) and marker.follows_from(old marker) }
    invariant if is_sound and (is_settled or round is not :keep_values_of_live_keys) {
      have_had(entries[..at], round, marker)
    }

    entry = table.entry_in(scope, at)
    match round {
      :keep_strong => {
        marker.keep(edit memory, word.of_address(entry.key))
        marker.keep(edit memory, entry.value)
      }
      :keep_values_of_live_keys => {
        if not (marker.live.survives(entry.key) & marker.is_in_doubt(entry.value)) { continue }
        marker.keep(edit memory, entry.value)
      }
      :wait_for_keys => marker.keep_if_key_survives(edit memory, entry.key, entry.value)
    }

    is_settled = false
  }

  is_settled
}

// Lists every table for the next collection to visit, as a full one has to.
pub fn TableSet.make_all_due(edit self) {
  claim @has_tables_of(old self) and @has_made_due(old self)
  claim if (old self).is_valid() { @is_valid() and @is_due_for(:full) }
  claim if (old self).is_valid() {
    every slot: Size {
      if @pool.has(slot) { @due.has(slot) }
    }
  }

  for position in 0..@pool.in_use().size {
    invariant if (old self).is_valid() {
      every slot in @pool.in_use()[..position] { @due.has(slot) }
    }

    @make_due(@pool.in_use()[position])
  }
}

// Lists a table for the next collection to visit.
pub fn TableSet.make_due(edit self, slot: Size) {
  if not replace(edit @slots[slot].is_due, true) { @due.push(slot) }
}
