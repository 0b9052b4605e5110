// All of a heap's address tables, and their share of a collection.

import ./address_table { AddressTable, Move }
import ./evacuation { Evacuation, Scope }
import ./word { Address, Word }

pub type KeyStrength = strong | weak

type Slot {
  table: AddressTable = AddressTable(),
  keys: KeyStrength = :strong,
  is_due: Bool = false,
}

pub type TableSet {
  slots: List<Slot> = [],
  vacant: List<Size> = [],
  // The slots that the next collection has to visit. A young one never looks at the rest.
  due: List<Size> = [],
  // Room for the list that a table receives. The tables take turns with it.
  moves: List<Move> = [],
}

// What a collection did to the tables' entries.
pub data Counts { visited: Int = 0, repaired: Int = 0, dropped: Int = 0 }

pub fn TableSet.new() -> TableSet { TableSet {} }

// Adds an empty table, and returns its slot.
pub fn TableSet.add(edit self, keys: KeyStrength) -> Size {
  slot = @vacant.pop() else @slots.size
  if slot == @slots.size { @slots.push(Slot {}) }
  @slots[slot].keys = keys
  slot
}

pub fn TableSet.release(edit self, slot: Size) {
  @slots[slot].table = AddressTable()
  @vacant.push(slot)
}

pub fn TableSet.table(self, slot: Size) -> read AddressTable { @slots[slot].table }

// is_young says whether the key or the value is a young object.
pub fn TableSet.put(edit self, slot: Size, key: Address, value: Word, is_young: Bool) {
  @slots[slot].table.put(key, value, is_young)
  if is_young { @mark_due(slot) }
}

pub fn TableSet.remove(edit self, slot: Size, key: Address) -> Word? {
  @slots[slot].table.remove(key)
}

// Takes all the memory that the tables could need during a collection.
pub fn TableSet.reserve(edit self, edit mover: Evacuation) {
  if mover.scope is :full {
    for slot in 0..@slots.size { @mark_due(slot) }
  }

  var weak_entries = 0
  for slot in @due {
    count = @slots[slot].table.count_in(mover.scope)
    @moves.grow_to(count, Move { entry: 0, to: 0 })
    if @slots[slot].keys is :weak { weak_entries += count }
  }

  mover.reserve_weak_entries(weak_entries)
}

// The first half of a collection, which keeps whatever the tables keep alive. A strong table's keys
// all survive, so it's repaired at once.
pub fn TableSet.keep_entries(
  edit self,
  edit mover: Evacuation,
  edit memory: [Word],
  edit counts: Counts,
) {
  for slot in @due {
    edit table = @slots[slot].table
    match @slots[slot].keys {
      :strong => keep_and_repair(edit table, edit @moves, edit mover, edit memory, edit counts)
      :weak => table.each_in(mover.scope, entry => {
        mover.keep_if_key_survives(edit memory, entry.key, entry.value)
      })
    }
  }
}

// The second half, which repairs the weak tables once every survivor has been moved.
pub fn TableSet.finish(
  edit self,
  edit mover: Evacuation,
  edit memory: [Word],
  edit counts: Counts,
) {
  for slot in @due {
    @slots[slot].is_due = false
    if @slots[slot].keys is :strong { continue }
    edit table = @slots[slot].table
    dropped = table.drop_dead(mover.scope, key => mover.survives(memory, key))
    counts.visited += dropped
    counts.dropped += dropped
    keep_and_repair(edit table, edit @moves, edit mover, edit memory, edit counts)
  }

  @due.clear()
}

// Keeps a table's keys and values alive, and gives it the list of its entries that moved.
fn keep_and_repair(
  edit table: AddressTable,
  edit moves: [Move],
  edit mover: Evacuation,
  edit memory: [Word],
  edit counts: Counts,
) {
  counts.visited += table.count_in(mover.scope)
  moved = table.list_moves(mover.scope, edit moves, value => mover.keep(edit memory, value))
  table.repair(moves[..moved])
  counts.repaired += moved
}

fn TableSet.mark_due(edit self, slot: Size) {
  if not replace(edit @slots[slot].is_due, true) { @due.push(slot) }
}
