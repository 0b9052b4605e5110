// A hash table that's keyed by raw address, and that's repaired from a list of the entries whose
// keys have moved. It never reads the heap, so its keys need no hash and no mark.
//
// Entries are numbered, and are chained from their buckets by number. So a repair only relinks an
// entry: it doesn't move it, search for a vacant slot or leave a tombstone.

import ./evacuation { Scope }
import ./word { Address, Word }

// An entry's position in its table. Removing an entry gives its number to the last one.
pub type EntryNumber = u32

const no_entry: EntryNumber = 0xffff_ffff
const unlisted: u32 = 0xffff_ffff
const min_buckets = 8

pub type Entry {
  pub readonly key: Address,
  pub readonly value: Word = word.nil,
  next: EntryNumber = no_entry,
  // Where the table's young_entries lists this entry.
  young_position: u32 = unlisted,
}

// Says that an entry's key is now at another address.
pub data Move { entry: EntryNumber, to: Address }

pub type AddressTable {
  pub readonly entries: List<Entry>,
  buckets: List<EntryNumber>,
  // The entries whose key or value is young, which are all that a young collection can affect.
  young_entries: List<EntryNumber> = [],
}

pub fn AddressTable.new() -> AddressTable {
  AddressTable { entries: [], buckets: List.filled(min_buckets, no_entry) }
}

pub fn AddressTable.get(self, key: Address) -> Word? { @entries[try @find(key)].value }

// is_young says whether the key or the value is a young object.
pub fn AddressTable.put(edit self, key: Address, value: Word, is_young: Bool) {
  number = @find(key) else { @add(key) }
  @entries[number].value = value
  if is_young { @list_as_young(number) } else { @unlist(number) }
}

// Removes a key's entry, and returns its value.
pub fn AddressTable.remove(edit self, key: Address) -> Word? { @remove_entry(try @find(key)).value }

// How many entries a collection has to visit.
pub fn AddressTable.count_in(self, scope: Scope) -> Size {
  match scope {
    :young => @young_entries.size
    :full => @entries.size
  }
}

pub fn AddressTable.each_in(self, scope: Scope, visit: fn(Entry)) {
  for position in 0..@count_in(scope) { visit(@entries[@number_in(scope, position)]) }
}

// Removes the entries in a collection's scope whose keys didn't survive it, and returns how many.
pub fn AddressTable.drop_dead(edit self, scope: Scope, survives: fn(Address) -> Bool) -> Size {
  size_before = @entries.size

  // A removal fills its gap from the end, which a loop that runs backward has already seen.
  for position in reverse 0..@count_in(scope) {
    number = @number_in(scope, position)
    if not survives(@entries[number].key) { @remove_entry(number) }
  }

  size_before - @entries.size
}

// Passes each key and value in a collection's scope to `keep`, which returns what it has become.
// Values are updated here. The keys that moved are written to `moves`, and their count is returned.
pub fn AddressTable.list_moves(
  edit self,
  scope: Scope,
  edit moves: [Move],
  keep: fn(Word) -> Word,
) -> Size {
  var moved = 0
  for position in 0..@count_in(scope) {
    number = @number_in(scope, position)
    edit entry = @entries[number]
    to = word.to_address(keep(word.of_address(entry.key)))
    entry.value = keep(entry.value)
    entry.young_position = unlisted  // Every survivor is old.
    if to != entry.key {
      moves[moved] = Move { entry: number, to }
      moved += 1
    }
  }

  @young_entries.clear()
  moved
}

// Files each listed entry under its key's new address, in time that depends only on the length of
// the list. No entry may be listed twice.
pub fn AddressTable.repair(edit self, moves: [Move]) {
  claim never allocates

  if moves.size == @entries.size {
    // Every key has moved, so it's quicker to empty the buckets than to unlink each entry.
    @buckets.truncate(bucket_count_for(@entries.size))
    @buckets.fill(no_entry)
  } else {
    for move in moves { @unlink(move.entry) }
  }

  for move in moves {
    @entries[move.entry].key = move.to
    @link(move.entry)
  }
}

fn AddressTable.number_in(self, scope: Scope, position: Size) -> EntryNumber {
  match scope {
    :young => @young_entries[position]
    :full => u32(position)
  }
}

fn AddressTable.find(self, key: Address) -> EntryNumber? {
  var number = @buckets[@bucket_of(key)]
  while number != no_entry {
    if @entries[number].key == key { return number }
    number = @entries[number].next
  }

  none
}

fn AddressTable.add(edit self, key: Address) -> EntryNumber {
  if @entries.size >= no_entry { panic("a table has fewer than 2^32 entries") }
  if @entries.size >= @buckets.size { @grow_buckets() }
  number = u32(@entries.size)
  @entries.push(Entry { key })
  @link(number)
  number
}

fn AddressTable.grow_buckets(edit self) {
  @buckets = List.filled(bucket_count_for(@entries.size), no_entry)
  for number in 0..@entries.size { @link(u32(number)) }
}

fn AddressTable.remove_entry(edit self, number: EntryNumber) -> ignorable Entry {
  last = u32(@entries.size - 1)
  @unlink(number)
  @unlist(number)
  if number != last {
    @redirect(last, number)
    position = @entries[last].young_position
    if position != unlisted { @young_entries[position] = number }
  }

  @entries.swap_remove(number)
}

fn AddressTable.list_as_young(edit self, number: EntryNumber) {
  if @entries[number].young_position != unlisted { return }
  @entries[number].young_position = u32(@young_entries.size)
  @young_entries.push(number)
}

fn AddressTable.unlist(edit self, number: EntryNumber) {
  position = replace(edit @entries[number].young_position, unlisted)
  if position == unlisted { return }
  @young_entries.swap_remove(position)
  if @young_entries.get(position) is some(swapped) { @entries[swapped].young_position = position }
}

fn AddressTable.link(edit self, number: EntryNumber) {
  bucket = @bucket_of(@entries[number].key)
  @entries[number].next = replace(edit @buckets[bucket], number)
}

fn AddressTable.unlink(edit self, number: EntryNumber) { @redirect(number, @entries[number].next) }

// Finds the link that leads to one entry, and makes it lead to another.
fn AddressTable.redirect(edit self, from: EntryNumber, to: EntryNumber) {
  bucket = @bucket_of(@entries[from].key)
  var number = @buckets[bucket]
  if number == from {
    @buckets[bucket] = to
  } else {
    while @entries[number].next != from { number = @entries[number].next }
    @entries[number].next = to
  }
}

// Fibonacci hashing, which spreads evenly spaced addresses more evenly than a random hash would.
fn AddressTable.bucket_of(self, key: Address) -> Int {
  Int((u64(key) *% 0x9e37_79b9_7f4a_7c15).mul_high(u64(@buckets.size)))
}

fn bucket_count_for(entry_count: Size) -> Int { max(2 * entry_count, min_buckets) }
