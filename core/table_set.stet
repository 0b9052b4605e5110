// All of a heap's address tables, and their share of a collection.

import ./address_table { AddressTable, Move }
import ./evacuation { Evacuation, Scope }
import ./word { Address, Word }

type Slot { table: AddressTable = AddressTable(), is_due: Bool = false }

pub type TableSet {
  slots: List<Slot> = [],
  vacant: List<Size> = [],
  // The slots that the next collection has to visit. A young one never looks at the rest.
  due: List<Size> = [],
  // Room for the list that a table receives. The tables take turns with it.
  moves: List<Move> = [],
}

// What a collection did to the tables' entries.
pub data Counts { visited: Int = 0, repaired: Int = 0 }

pub fn TableSet.new() -> TableSet { TableSet {} }

// Adds an empty table, and returns its slot.
pub fn TableSet.add(edit self) -> Size {
  slot = @vacant.pop() else @slots.size
  if slot == @slots.size { @slots.push(Slot {}) }
  slot
}

pub fn TableSet.release(edit self, slot: Size) {
  @slots[slot].table = AddressTable()
  @vacant.push(slot)
}

pub fn TableSet.table(self, slot: Size) -> read AddressTable { @slots[slot].table }

// is_young says whether the key or the value is a young object.
pub fn TableSet.put(edit self, slot: Size, key: Address, value: Word, is_young: Bool) {
  @slots[slot].table.put(key, value, is_young)
  if is_young { @mark_due(slot) }
}

pub fn TableSet.remove(edit self, slot: Size, key: Address) -> Word? {
  @slots[slot].table.remove(key)
}

// Takes all the memory that the tables could need during a collection.
pub fn TableSet.reserve(edit self, scope: Scope) {
  if scope is :full {
    for slot in 0..@slots.size { @mark_due(slot) }
  }

  for slot in @due {
    @moves.grow_to(@slots[slot].table.count_in(scope), Move { entry: 0, to: 0 })
  }
}

// Keeps the keys and values alive, and gives each table the list of its entries that moved.
pub fn TableSet.keep_and_repair(edit self, edit mover: Evacuation, edit memory: [Word]) -> Counts {
  scope = mover.scope
  var counts = Counts {}
  for slot in @due {
    @slots[slot].is_due = false
    edit table = @slots[slot].table
    counts.visited += table.count_in(scope)
    moved = table.list_moves(scope, edit @moves, value => mover.keep(edit memory, value))
    table.repair(@moves[..moved])
    counts.repaired += moved
  }

  @due.clear()
  counts
}

fn TableSet.mark_due(edit self, slot: Size) {
  if not replace(edit @slots[slot].is_due, true) { @due.push(slot) }
}
