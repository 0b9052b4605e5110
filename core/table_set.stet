// All of a heap's address tables, and their share of a collection.

part proofs/table_set

import ./address_table { AddressTable, Entry, Move }
import ./evacuation { Scope }
import ./live_map { LiveMap }
import ./marker { Marker }
import ./word { Address, Word }

pub type KeyStrength = strong | weak

// A table gets its list of moves in pieces of this size, which stay in the cache.
const moves_at_once = 1024

type Slot { table: AddressTable, keys: KeyStrength = :strong, is_due: Bool = false }

pub type TableSet {
  young_end: Address,
  slots: List<Slot> = [],
  vacant: List<Size> = [],
  // The slots that the next collection has to visit. A young one never looks at the rest.
  due: List<Size> = [],
  // Room for the list that a table receives. The tables take turns with it.
  moves: List<Move> = [],
}

// What a collection did to the tables' entries.
pub data Counts { visited: Int = 0, repaired: Int = 0, dropped: Int = 0 }

pub fn TableSet.new(young_end: Address) -> TableSet { TableSet { young_end } }

// Adds an empty table, and returns its slot.
pub fn TableSet.add(edit self, keys: KeyStrength) -> Size {
  slot = @vacant.pop() else @slots.size
  if slot == @slots.size { @slots.push(Slot { table: AddressTable(@young_end) }) }
  @slots[slot].keys = keys
  slot
}

pub fn TableSet.release(edit self, slot: Size) {
  @slots[slot].table = AddressTable(@young_end)
  @vacant.push(slot)
}

pub fn TableSet.table(self, slot: Size) -> read AddressTable { @slots[slot].table }

pub inline fn TableSet.put(edit self, slot: Size, key: Address, value: Word) {
  @slots[slot].table.put(key, value)
  if @slots[slot].table.count_in(:young) > 0 { @mark_due(slot) }
}

pub inline fn TableSet.remove(edit self, slot: Size, key: Address) -> Word? {
  @slots[slot].table.remove(key)
}

// Marks whatever the tables keep alive, and all that can be reached from that or from the roots.
pub fn TableSet.mark(edit self, scope: Scope, edit marker: Marker, edit memory: [Word]) {
  if scope is :full {
    for slot in 0..@slots.size { @mark_due(slot) }
  }

  @each_due_entry(scope, :strong, entry => {
    marker.keep(edit memory, word.of_object(entry.key, 0))
    marker.keep(edit memory, entry.value)
  })

  // A round or two usually settles the weak entries, without touching a dead key.
  marker.keep_reachable(edit memory)
  for _ in 0..2 {
    var is_settled = true
    @each_due_entry(scope, :weak, entry => {
      if marker.live.survives(entry.key) & marker.is_in_doubt(entry.value) {
        marker.keep(edit memory, entry.value)
        is_settled = false
      }
    })

    if is_settled { return }
    marker.keep_reachable(edit memory)
  }

  @each_due_entry(scope, :weak, entry => {
    marker.keep_if_key_survives(edit memory, entry.key, entry.value)
  })

  marker.keep_reachable(edit memory)
}

// Takes all the memory that repairing the tables could need.
pub fn TableSet.reserve(edit self, scope: Scope) {
  for slot in @due {
    @moves.grow_to(min(@slots[slot].table.count_in(scope), moves_at_once), Move { entry: 0, to: 0 })
  }
}

// Drops the entries whose weak keys died, and gives each table the list of its entries that moved.
pub simd fn TableSet.repair(edit self, scope: Scope, live: LiveMap) -> Counts {
  var counts = Counts {}
  for slot in @due {
    @slots[slot].is_due = false
    is_weak = @slots[slot].keys is :weak
    edit table = @slots[slot].table
    counts.visited += table.count_in(scope)
    if is_weak {
      counts.dropped += table.drop_dead(
        scope,
        key => live.survives(key),
        proof_only(dead_keys(table.entries, live)),
      )
    }

    counts.repaired += table.relocate(
      scope,
      edit @moves,
      value => live.relocated(value),
      proof_only(forwarded_entries(table.entries, live)),
    )
  }

  @due.clear()
  counts
}

inline fn TableSet.each_due_entry(self, scope: Scope, keys: KeyStrength, visit: fn(Entry)) {
  for slot in @due {
    if @slots[slot].keys == keys { @slots[slot].table.each_in(scope, visit) }
  }
}

fn TableSet.mark_due(edit self, slot: Size) {
  if not replace(edit @slots[slot].is_due, true) { @due.push(slot) }
}
