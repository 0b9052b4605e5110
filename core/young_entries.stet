// The entries of a table whose key or value is young, which are all that a young collection can
// affect. They can be found by key, through chains whose buckets are small enough to stay cached.

import ./word { Address }

const end_of_chain: u32 = 0xffff_ffff
const min_buckets = 4

// `number` is the entry's position in its table.
pub type Listing { pub readonly key: Address, pub number: u32, next: u32 }

pub type YoungEntries {
  pub readonly listings: List<Listing>,
  buckets: List<u32>,
  // No key is above this. So a key that's just been allocated is usually known to be new.
  highest_key: Address = 0,
}

pub fn YoungEntries.new() -> YoungEntries {
  YoungEntries { listings: [], buckets: List.filled(min_buckets, end_of_chain) }
}

// Returns where a key is in `listings`.
pub inline fn YoungEntries.find(self, key: Address) -> u32? {
  if key > @highest_key { return none }
  var at = @buckets[@bucket_of(key)]
  while at != end_of_chain {
    if @listings[at].key == key { return at }
    at = @listings[at].next
  }

  none
}

pub fn YoungEntries.renumber(edit self, at: Int, number: u32) { @listings[at].number = number }

// Lists a key that isn't listed.
pub inline fn YoungEntries.add(edit self, key: Address, number: u32) {
  if @listings.size >= @buckets.size { @grow_buckets() }
  next = replace(edit @buckets[@bucket_of(key)], u32(@listings.size))
  @listings.push(Listing { key, number, next })
  @highest_key = max(@highest_key, key)
}

// Puts the last listing in place of this one, and returns the number that this one had.
pub fn YoungEntries.remove(edit self, at: u32) -> ignorable u32 {
  last = u32(@listings.size - 1)
  @redirect(at, @listings[at].next)
  if at != last { @redirect(last, at) }
  @listings.swap_remove(at).number
}

// This takes time in proportion to what was listed, since it gives up spare buckets first.
pub fn YoungEntries.clear(edit self) {
  @buckets.truncate(2 * bucket_count_for(@listings.size))
  @buckets.fill(end_of_chain)
  @listings.clear()
  @highest_key = 0
}

fn YoungEntries.grow_buckets(edit self) {
  @buckets.clear()
  @buckets.grow_to(bucket_count_for(@listings.size), end_of_chain)
  for at in 0..@listings.size {
    @listings[at].next = replace(edit @buckets[@bucket_of(@listings[at].key)], u32(at))
  }
}

// Finds the link that leads to one listing, and makes it lead to another.
fn YoungEntries.redirect(edit self, from: u32, to: u32) {
  bucket = @bucket_of(@listings[from].key)
  var at = @buckets[bucket]
  if at == from {
    @buckets[bucket] = to
  } else {
    while @listings[at].next != from { at = @listings[at].next }
    @listings[at].next = to
  }
}

fn YoungEntries.bucket_of(self, key: Address) -> Int { word.bucket_of(key, @buckets.size) }

fn bucket_count_for(count: Size) -> Int { max(2 * count, min_buckets) }
