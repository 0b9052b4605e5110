// A hash table that's keyed by raw address, and that's repaired from a list of the entries whose
// keys have moved. It never reads the heap, so its keys need no hash and no mark.
//
// Entries are numbered, and are chained from their buckets by number. So a repair only relinks an
// entry: it doesn't move it, search for a vacant slot or leave a tombstone.

import ./word { Address, Word }

// An entry's position in its table. Removing an entry gives its number to the last one.
pub type EntryNumber = u32

const no_entry: EntryNumber = 0xffff_ffff
const min_buckets = 8

pub type Entry { pub readonly key: Address, pub readonly value: Word, next: EntryNumber }

// Says that an entry's key is now at another address.
pub data Move { entry: EntryNumber, to: Address }

pub type AddressTable { pub readonly entries: List<Entry>, buckets: List<EntryNumber> }

pub fn AddressTable.new() -> AddressTable {
  AddressTable { entries: [], buckets: List.filled(min_buckets, no_entry) }
}

pub fn AddressTable.get(self, key: Address) -> Word? { @entries[try @find(key)].value }

pub fn AddressTable.put(edit self, key: Address, value: Word) {
  number = @find(key) else { @add(key) }
  @entries[number].value = value
}

// Removes a key's entry, and returns its value.
pub fn AddressTable.remove(edit self, key: Address) -> Word? { @remove_entry(try @find(key)).value }

// Files each listed entry under its key's new address, in time that depends only on the length of
// the list. No entry may be listed twice.
pub fn AddressTable.repair(edit self, moves: [Move]) {
  claim never allocates

  if moves.size == @entries.size {
    // Every key has moved, so it's quicker to empty the buckets than to unlink each entry.
    @buckets.truncate(bucket_count_for(@entries.size))
    @buckets.fill(no_entry)
  } else {
    for move in moves { @unlink(move.entry) }
  }

  for move in moves {
    @entries[move.entry].key = move.to
    @link(move.entry)
  }
}

fn AddressTable.find(self, key: Address) -> EntryNumber? {
  var number = @buckets[@bucket_of(key)]
  while number != no_entry {
    if @entries[number].key == key { return number }
    number = @entries[number].next
  }

  none
}

fn AddressTable.add(edit self, key: Address) -> EntryNumber {
  if @entries.size >= no_entry { panic("a table has fewer than 2^32 entries") }
  if @entries.size >= @buckets.size { @grow_buckets() }
  number = u32(@entries.size)
  @entries.push(Entry { key, value: word.nil, next: no_entry })
  @link(number)
  number
}

fn AddressTable.grow_buckets(edit self) {
  @buckets = List.filled(bucket_count_for(@entries.size), no_entry)
  for number in 0..@entries.size { @link(u32(number)) }
}

fn AddressTable.remove_entry(edit self, number: EntryNumber) -> ignorable Entry {
  last = u32(@entries.size - 1)
  @unlink(number)
  if number != last { @redirect(last, number) }
  @entries.swap_remove(number)
}

fn AddressTable.link(edit self, number: EntryNumber) {
  bucket = @bucket_of(@entries[number].key)
  @entries[number].next = replace(edit @buckets[bucket], number)
}

fn AddressTable.unlink(edit self, number: EntryNumber) { @redirect(number, @entries[number].next) }

// Finds the link that leads to one entry, and makes it lead to another.
fn AddressTable.redirect(edit self, from: EntryNumber, to: EntryNumber) {
  bucket = @bucket_of(@entries[from].key)
  var number = @buckets[bucket]
  if number == from {
    @buckets[bucket] = to
  } else {
    while @entries[number].next != from { number = @entries[number].next }
    @entries[number].next = to
  }
}

// Fibonacci hashing, which spreads evenly spaced addresses more evenly than a random hash would.
fn AddressTable.bucket_of(self, key: Address) -> Int {
  Int((u64(key) *% 0x9e37_79b9_7f4a_7c15).mul_high(u64(@buckets.size)))
}

fn bucket_count_for(entry_count: Size) -> Int { max(2 * entry_count, min_buckets) }
