// Why a repair files every entry under its key's new address.

part of address_table

// Whether a collection has to visit this entry.
pub spec fn AddressTable.is_in(self, scope: Scope, entry: Entry) -> Bool {
  scope is :full or @is_young_entry(entry)
}

pub spec fn AddressTable.entries_in(self, scope: Scope) -> [Entry] {
  if scope is :full { return @entries }
  @young.listings.map(listing => @entries.get(listing.number) else Entry { key: 0, value: 0 })
}

// A collection visits just the entries in its scope.
pub proof fn visits_its_scope(table: AddressTable, scope: Scope) {
  require table.is_valid()
  claim every entry in table.entries_in(scope) {
    table.entries.has(entry) and table.is_in(scope, entry)
  }

  claim every entry in table.entries {
    if table.is_in(scope, entry) { table.entries_in(scope).has(entry) }
  }

  claim table.can_relocate(scope)
}

// This is all that's left of `is_valid` once the dead keys have been dropped.
pub spec fn AddressTable.can_relocate(self, scope: Scope) -> Bool {
  has_distinct_keys(@entries)
    and @entries.size <= no_entry
    and (scope is :full or @is_filed_but_for(no_entry))
}

pub spec fn has_distinct_keys(entries: [Entry]) -> Bool {
  every at in 0..entries.size {
    every earlier in 0..at { entries[earlier].key != entries[at].key }
  }
}

// Whether no entry is new, and none has gone unless its key is dead.
pub spec fn has_kept(entries: [Entry], before: [Entry], dead: [Address]) -> Bool {
  (every entry in entries { before.has(entry) })
    and every entry in before { entries.has(entry) or dead.has(entry.key) }
}

// Whether a collection may turn the entries into these. They have to be old, with keys that differ.
// A young collection has to leave what's already old alone.
pub spec fn AddressTable.can_become(self, scope: Scope, outcome: [Entry]) -> Bool {
  outcome.size == @entries.size
    and @can_relocate(scope)
    and has_distinct_keys(outcome)
    and every number, entry in @entries {
      not @is_young_entry(outcome[number])
        and (@is_in(scope, entry) or outcome[number] == entry)
        and (@has_moving_key(scope, number) or outcome[number].key == entry.key)
    }
}

spec fn AddressTable.has_moving_key(self, scope: Scope, number: Int) -> Bool {
  scope is :full or (@entries.get(number)?.key else 0) < @young_end
}

// The step at which `relocate` comes to an entry, or -1 if it never does.
spec fn AddressTable.turn(self, scope: Scope, number: Int) -> Int {
  opaque
  if scope is :full { number } else { @young.pairs().find_where(pair => pair.1 == number) else -1 }
}

// Whether the entries whose turns are before `visited` have their new values, and those before
// `repaired` their new keys.
spec fn AddressTable.has_relocated(
  self,
  before: AddressTable,
  scope: Scope,
  outcome: [Entry],
  repaired: Int,
  visited: Int,
) -> Bool {
  @entries.size == outcome.size
    and before.entries.size == outcome.size
    and @has_sound_index()
    and every number, entry in @entries {
      (turn, was) = (before.turn(scope, number), before.entries[number])
      entry.value == (if turn < visited { outcome[number].value } else { was.value })
        and if turn < repaired or not before.has_moving_key(scope, number) {
          entry.key == outcome[number].key and @is_filed(number)
        } else {
          entry.key == was.key and not @is_indexed(number)
        }
    }
}

spec fn AddressTable.is_indexed(self, number: Int) -> Bool {
  @old_index.get(@entries.get(number)?.key else 0) is some((filed, _)) and filed == number
}

// Whether these are the moves of the entries whose turns are in a range.
spec fn AddressTable.has_listed(
  self,
  scope: Scope,
  outcome: [Entry],
  moves: [Move],
  from: Int,
  to: Int,
) -> Bool {
  (every move in moves {
    move.entry < outcome.size
      and move.to == outcome[move.entry].key
      and @has_moving_key(scope, move.entry)
      and from <= @turn(scope, move.entry) < to
  })
    and (every at in 0..moves.size {
      every earlier in 0..at { moves[earlier].entry != moves[at].entry }
    })
    and every number in 0..outcome.size {
      if @has_moving_key(scope, number) and from <= @turn(scope, number) < to {
        any move in moves { move.entry == number }
      }
    }
}

spec fn AddressTable.can_repair(self, moves: [Move]) -> Bool {
  @has_sound_index()
    and (every move in moves {
      move.entry < @entries.size
        and not @is_indexed(move.entry)
        and move.to >= @young_end
        and @old_index.get(move.to) is none
    })
    and every at in 0..moves.size {
      every earlier in 0..at {
        moves[earlier].entry != moves[at].entry and moves[earlier].to != moves[at].to
      }
    }
}

spec fn AddressTable.has_repaired(self, moves: [Move], before: AddressTable) -> Bool {
  @entries.size == before.entries.size
    and @has_sound_index()
    and (every move in moves {
      @is_filed(move.entry) and @entries[move.entry].key == move.to
    })
    and (every number, entry in @entries {
      entry.value == before.entries[number].value
        and (entry.key == before.entries[number].key or any move in moves { move.entry == number })
    })
    and every key: Int {
      @old_index.get(key) == before.old_index.get(key) or any move in moves { move.to == key }
    }
}

proof fn keys_are_distinct(table: AddressTable) {
  require table.is_filed_but_for(no_entry)
  claim has_distinct_keys(table.entries)
}

proof fn turns_match_entries(table: AddressTable, scope: Scope, outcome: [Entry]) {
  require table.can_become(scope, outcome)

  pairs = table.young.pairs()
  claim every number, entry in table.entries {
    turn = table.turn(scope, number)
    if scope is :full {
      turn == number
    } else if table.is_young_entry(entry) {
      0 <= turn < pairs.size and pairs[turn].1 == number
    } else {
      turn == -1
    }
  }

  claim if scope is :young {
    every at, listing in table.young.listings {
      listing.number == no_entry
        or listing.number < table.entries.size and table.turn(scope, listing.number) == at
    }
  }
}
