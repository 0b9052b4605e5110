// A hash table that's keyed by raw address, and that's repaired from a list of the entries whose
// keys have moved. It never reads the heap, so its keys need no hash and no mark.
//
// Young keys stay out of the main index, which is large and seldom in the cache. Every young key
// moves or dies in the next collection, so a repair only has to file each under its new address.

part proofs/address_table, proofs/repair

import ./evacuation { Scope }
import ./key_index { KeyIndex, Place }
import ./word { Address, Word }
import ./young_entries { YoungEntries }

// An entry's position in its table. Removing an entry gives its number to the last one.
pub type EntryNumber = u32

const no_entry: EntryNumber = 0xffff_ffff

// How many entries ahead to load memory.
const prefetch_distance = 32

pub data Entry { key: Address, value: Word }

// Says that an entry's key is now at another address.
pub data Move { entry: EntryNumber, to: Address }

pub type AddressTable {
  // Objects below this are young.
  pub readonly young_end: Address,
  pub readonly entries: List<Entry> = [],
  // Gives each old key's entry, and a copy of its value, so that `get` needn't wait for both. It
  // has room for the young keys too.
  old_index: KeyIndex = KeyIndex(),
  // During a collection, those that it has dropped are numbered no_entry.
  young: YoungEntries = YoungEntries(),
}

pub fn AddressTable.new(young_end: Address) -> AddressTable {
  claim result.is_valid() and result.entries.is_empty() and result.young_end == young_end

  AddressTable { young_end }
}

pub inline fn AddressTable.get(self, key: Address) -> Word? {
  claim if @is_valid() { @has_answer(key, result) }

  if key < @young_end { return @get_young(key) }
  @old_index.value(try @find_old(key))
}

pub inline fn AddressTable.put(edit self, key: Address, value: Word) {
  claim if (old self).is_valid() { @is_valid() and @has_changed(key, value, old self) }

  if key >= @young_end {
    @put_old(key, value)
  } else if @young.find(key) is some(at) {
    @entries[@young.listings[at].number].value = value
  } else {
    number = @push_entry(key, value)
    @young.add(key, number)
  }
}

// Removes a key's entry, and returns its value.
pub inline fn AddressTable.remove(edit self, key: Address) -> Word? {
  claim if (old self).is_valid() {
    @is_valid() and (old self).has_answer(key, result) and @has_changed(key, none, old self)
  }

  claim @young.listings.size <= old @young.listings.size

  if key < @young_end { return @remove_young(key) }
  @remove_old(key, try @find_old(key))
}

// Gives back the memory that its entries don't need, in time that depends on how many there are.
pub fn AddressTable.shrink(edit self) {
  claim @entries == old @entries and @young.listings.size == old @young.listings.size
  claim if (old self).is_valid() { @is_valid() }

  @entries.shrink_to_fit()
  @rebuild_old_index()
  @old_index.shrink()
  @young.shrink()
}

// How many entries a collection has to visit.
pub fn AddressTable.count_in(self, scope: Scope) -> Size {
  claim result == @entries_in(scope).size

  match scope {
    :young => @young.listings.size
    :full => @entries.size
  }
}

// One of those entries, for a loop that takes them in order.
pub inline fn AddressTable.entry_in(self, scope: Scope, at: Int) -> Entry {
  claim result == @entries_in(scope)[at]

  if scope is :full { return @entries[at] }
  @prefetch_young_entry(at + prefetch_distance)
  @entries[@young.listings[at].number]
}

// Removes the entries in a collection's scope whose keys didn't survive it, and returns how many.
// Nothing can be looked up until `relocate` has been called. For its claims, `dead` lists those
// keys.
pub inline fn AddressTable.drop_dead(
  edit self,
  scope: Scope,
  survives: fn(Address) -> Bool,
  dead: ProofOnly<List<Address>>,
) -> Size {
  spec is_sound = (old self).is_valid()
    and (scope is :full or every key in dead { key < old @young_end })
    and every entry in old @entries {
      if survives(entry.key) returns lives { lives != dead.has(entry.key) }
    }

  claim if is_sound {
    @can_relocate(scope) and has_kept(@entries, old @entries, dead)
  }

  claim if is_sound {
    every entry in @entries { not dead.has(entry.key) }
  }

  claim @count_in(scope) <= (old self).count_in(scope)

  proof if is_sound { keys_are_distinct(self) }
  size_before = @entries.size

  // A removal fills its gap from the end, which a loop that runs backward has already seen.
  match scope {
    :young => for at in reverse 0..@young.listings.size {
      invariant if is_sound {
        @is_filed_but_for(no_entry) and has_kept(@entries, old @entries, dead)
      }

      invariant if is_sound {
        every other, pair in @young.pairs() {
          (pair.1 == no_entry) == (other >= at and dead.has(pair.0))
        }
      }

      (key, number) = (@young.listings[at].key, @young.listings[at].number)
      if survives(key) { continue }
      @young.renumber(at, no_entry)
      @close_gap(number)
    }
    :full => {
      var size = @entries.size
      for number in reverse 0..size {
        // Only dead keys' entries have gone, and none is there twice.
        invariant if is_sound {
          has_distinct_keys(@entries[..size]) and has_kept(@entries[..size], old @entries, dead)
        }

        invariant if is_sound {
          every entry in @entries[number..size] { not dead.has(entry.key) }
        }

        is_dead = not survives(@entries[number].key)
        size -= Int(is_dead)
        @entries[number] = @entries[if is_dead { size } else { number }]
      }

      @entries.truncate(size)
    }
  }

  size_before - @entries.size
}

// Passes each key and value in a collection's scope to `relocated`, which says what it has become.
// The keys that moved are listed in `moves`, and repaired each time that it fills up. This returns
// how many there were. For its claim, `outcome` says what the entries should become.
pub inline fn AddressTable.relocate(
  edit self,
  scope: Scope,
  edit moves: [Move],
  relocated: fn(Word) -> Word,
  outcome: ProofOnly<List<Entry>>,
) -> Size {
  spec is_sound = (old self).can_become(scope, outcome)
    and (moves.size > 0 or (old self).count_in(scope) == 0)
    and every number, entry in old @entries {
      (if relocated(entry.value) returns value { value == outcome[number].value })
        and if relocated(word.of_address(entry.key)) returns key {
          word.to_address(key) == outcome[number].key
        }
    }

  claim if is_sound { @is_valid() and @entries == outcome }
  claim @count_in(:young) == 0

  spec before = self
  proof if is_sound { turns_match_entries(before, scope, outcome) }
  if scope is :full { @old_index.clear(@entries.size) }

  var moved = 0
  for start in 0..@count_in(scope) by max(moves.size, 1) {
    invariant if is_sound { @has_relocated(before, scope, outcome, start, start) }

    var listed = 0
    for at in start..min(start + moves.size, @count_in(scope)) {
      invariant 0 <= listed <= at - start
      invariant if is_sound { @has_relocated(before, scope, outcome, start, at) }
      invariant if is_sound {
        before.has_listed(scope, outcome, moves[..listed], start, at)
      }

      if scope is :young { @prefetch_young_entry(at + prefetch_distance) }
      number = if scope is :young { @young.listings[at].number } else { u32(at) }
      if number == no_entry { continue }
      edit entry = @entries[number]
      entry.value = relocated(entry.value)
      if scope is :full or entry.key < @young_end {
        to = word.to_address(relocated(word.of_address(entry.key)))
        moves[listed] = Move { entry: number, to }
        listed += 1
      } else {
        @copy_value_to_index(number)
      }
    }

    @repair(moves[..listed])
    moved += listed
    prove if is_sound {
      @has_relocated(before, scope, outcome, start + moves.size, start + moves.size)
    }
  }

  // Every survivor is old.
  @young.clear()
  moved
}

// Files each listed entry under its key's new address, in time that depends only on the length of
// the list. None of them may be in old_index.
simd fn AddressTable.repair(edit self, moves: [Move]) {
  spec is_sound = (old self).can_repair(moves)

  claim never allocates
  claim identical(@young, old @young) and @entries.size == old @entries.size
  claim if is_sound { @has_repaired(moves, old self) }

  for move in moves.first_items(prefetch_distance) { @old_index.prefetch(move.to) }
  for at, move in moves {
    invariant if is_sound { @has_repaired(moves[..at], old self) }

    if moves.get(at + prefetch_distance) is some(later) { @old_index.prefetch(later.to) }
    edit entry = @entries[move.entry]
    entry.key = move.to
    @old_index.add(move.to, move.entry, entry.value)
  }
}

inline fn AddressTable.find_old(self, key: Address) -> Place? {
  claim if @has_sound_index() { result == @old_index.places.get(key) }

  @old_index.find(key, number => @entries[number].key == key)
}

fn AddressTable.get_young(self, key: Address) -> Word? {
  @entries[@young.listings[try @young.find(key)].number].value
}

fn AddressTable.put_old(edit self, key: Address, value: Word) {
  claim if (old self).is_valid() and key >= @young_end {
    @is_valid() and @has_changed(key, value, old self)
  }

  var number = no_entry, was_listed = false
  if @find_old(key) is some(place) {
    number = @old_index.number(place)
    was_listed = @is_young(@old_index.value(place))
    @old_index.set_value(place, value)
    @entries[number].value = value
  } else {
    number = @push_entry(key, value)
    @old_index.add(key, number, value)
  }

  if @is_young(value) and not was_listed { @young.add(key, number) }
  if was_listed and not @is_young(value) { @young.remove(@young_place(key)) }
}

fn AddressTable.remove_young(edit self, key: Address) -> Word? {
  claim if (old self).is_valid() and key < @young_end {
    @is_valid() and (old self).has_answer(key, result) and @has_changed(key, none, old self)
  }

  claim @young.listings.size <= old @young.listings.size

  number = @young.remove(try @young.find(key))
  value = @entries[number].value
  @close_gap(number)
  value
}

fn AddressTable.remove_old(edit self, key: Address, place: Place) -> Word {
  claim if (old self).is_valid() and (old @old_index).places.get(key) == place {
    @is_valid() and (old self).has_answer(key, result) and @has_changed(key, none, old self)
  }

  claim @young.listings.size <= old @young.listings.size

  value = @old_index.value(place)
  if @is_young(value) { @young.remove(@young_place(key)) }
  @old_index.remove(place, proof_only(key))
  @close_gap(@old_index.number(place))
  value
}

// Adds an entry that's in neither index yet.
inline fn AddressTable.push_entry(edit self, key: Address, value: Word) -> EntryNumber {
  claim @entries == old @entries + [Entry { key, value }] and result == old @entries.size
  claim identical(@young, old @young)
  claim if (old self).is_valid() { @is_filed_but_for(result) }

  if @entries.size >= no_entry { panic("a table has fewer than 2^32 entries") }
  if @entries.size >= @old_index.capacity { @rebuild_old_index() }
  @entries.push(Entry { key, value })
  u32(@entries.size - 1)
}

// Puts the last entry in place of one that's been taken out of the indexes.
fn AddressTable.close_gap(edit self, number: EntryNumber) {
  claim @young.listings.size == old @young.listings.size
  claim if (old self).is_filed_but_for(number) and number < old @entries.size {
    @is_filed_but_for(no_entry)
      and @entries == (old @entries).swap_removed(number)
      and @has_listings_of(old self)
  }

  last = @entries[@entries.size - 1]
  if number != @entries.size - 1 {
    if last.key >= @young_end { @old_index.set_number(@old_place(last.key), number) }
    if last.key < @young_end or @is_young(last.value) {
      @young.renumber(@young_place(last.key), number)
    }

    @entries[number] = last
  }

  @entries.pop()
}

simd fn AddressTable.rebuild_old_index(edit self) {
  claim identical(self, AddressTable { ..old self, old_index: @old_index })
  claim if (old self).is_valid() { @is_valid() }

  @old_index.reset(@entries.size)
  for number, entry in @entries {
    invariant if (old self).is_valid() { @old_index.is_valid() }
    invariant if (old self).is_valid() {
      every key: Int {
        @old_index.get(key)
          == if (old @old_index).get(key) is some((earlier, _)) and earlier < number {
            (old @old_index).get(key)
          } else {
            none
          }
      }
    }

    if @entries.get(number + prefetch_distance) is some(later) { @old_index.prefetch(later.key) }
    if entry.key >= @young_end { @old_index.add(entry.key, u32(number), entry.value) }
  }
}

fn AddressTable.copy_value_to_index(edit self, number: EntryNumber) {
  entry = @entries[number]
  @old_index.set_value(@old_place(entry.key), entry.value)
}

fn AddressTable.old_place(self, key: Address) -> Place {
  @find_old(key) else panic("every old key is indexed")
}

fn AddressTable.young_place(self, key: Address) -> u32 {
  @young.find(key) else panic("every entry with a young key or value is listed")
}

fn AddressTable.prefetch_young_entry(self, at: Int) {
  if @young.listings.get(at) is some(listing) { @entries.prefetch(listing.number) }
}

fn AddressTable.is_young(self, value: Word) -> Bool { word.points_below(value, @young_end) }
