// The entries of a table whose key or value is young, which are all that a young collection can
// affect. They can be found by key, through chains whose buckets are small enough to stay cached.

part proofs/young_entries

import ./word { Address }

const end_of_chain: u32 = 0xffff_ffff
const min_buckets = 4

// `number` is the entry's position in its table.
pub type Listing { pub readonly key: Address, pub readonly number: u32, next: u32 }

pub type YoungEntries {
  pub readonly listings: List<Listing>,
  buckets: List<u32>,
  // No key is above this. So a key that's just been allocated is usually known to be new.
  highest_key: Address = 0,
  // Each listing's rank, which falls along a chain.
  ranks: ProofOnly<List<Rank>> = proof_only([]),
}
  claim @buckets.size > 0

pub fn YoungEntries.new() -> YoungEntries {
  claim result.is_valid() and result.listings.is_empty()

  YoungEntries { listings: [], buckets: List.filled(min_buckets, end_of_chain) }
}

// Returns where a key is in `listings`.
pub inline fn YoungEntries.find(self, key: Address) -> u32? {
  claim if result is some(at) { at < @listings.size and @listings[at].key == key }
  claim if result is none and @is_valid() {
    every listing in @listings { listing.key != key }
  }

  if key > @highest_key { return none }
  var at = @buckets[@bucket_of(key)]
  while at != end_of_chain {
    invariant if @is_valid() { @is_in_chain(at, @bucket_of(key)) }
    invariant if @is_valid() {
      every other, listing in @listings {
        if listing.key == key { @is_at_or_after(other, at) }
      }
    }

    if @listings[at].key == key { return at }
    at = @listings[at].next
  }

  none
}

pub fn YoungEntries.renumber(edit self, at: Int, number: u32) {
  claim 0 <= at < @listings.size
    and @pairs() == (old self).pairs().with_item_at(at, (@listings[at].key, number))
  claim if (old self).is_valid() { @is_valid() }

  @listings[at].number = number
}

// Lists a key that isn't listed.
pub inline fn YoungEntries.add(edit self, key: Address, number: u32) {
  require @listings.size < end_of_chain
  claim @pairs() == (old self).pairs() + [(key, number)]
  claim if (old self).is_valid() { @is_valid() }

  if @listings.size >= @buckets.size { @rebuild_buckets() }
  next = replace(edit @buckets[@bucket_of(key)], u32(@listings.size))
  @listings.push(Listing { key, number, next })
  @ranks = proof_only(@ranks + [Rank { value: max(@rank(next), -1) + 1 }])
  @highest_key = max(@highest_key, key)
}

// Puts the last listing in place of this one, and returns the number that this one had.
pub fn YoungEntries.remove(edit self, at: u32) -> ignorable u32 {
  claim at < old @listings.size and result == (old @listings)[at].number
  claim @pairs() == (old self).pairs().swap_removed(at)
  claim if (old self).is_valid() { @is_valid() }

  last = u32(@listings.size - 1)
  @redirect(at, @listings[at].next)
  @ranks = proof_only(with_rank(@ranks, at, -1))
  prove if (old self).is_valid() { @has_sound_chains() }
  if at != last { @redirect(last, at) }
  @ranks = proof_only(if at < @ranks.size { @ranks.swap_removed(at) } else { @ranks })
  @listings.swap_remove(at).number
}

// This takes time in proportion to what was listed, since it gives up spare buckets first.
pub fn YoungEntries.clear(edit self) {
  claim @is_valid() and @listings.is_empty()

  @ranks = proof_only([])
  @buckets.truncate(2 * bucket_count_for(@listings.size))
  @buckets.fill(end_of_chain)
  @listings.clear()
  @highest_key = 0
}

// Gives back the memory that its listings don't need. They stay in order.
pub fn YoungEntries.shrink(edit self) {
  claim @pairs() == (old self).pairs()
  claim if (old self).is_valid() { @is_valid() }

  @rebuild_buckets()
  @buckets.shrink_to_fit()
  @listings.shrink_to_fit()
}

fn YoungEntries.rebuild_buckets(edit self) {
  claim @pairs() == (old self).pairs()
  claim if (old self).is_valid() { @is_valid() }

  @ranks = proof_only([])
  @buckets.clear()
  @buckets.grow_to(bucket_count_for(@listings.size), end_of_chain)
  for at in 0..@listings.size {
    invariant @pairs() == (old self).pairs() and @ranks.size == at
    invariant every other in 0..at { @rank(other) == other }
    invariant if (old self).is_valid() { @has_sound_chains() }

    @listings[at].next = replace(edit @buckets[@bucket_of(@listings[at].key)], u32(at))
    @ranks = proof_only(@ranks + [Rank { value: at }])
  }
}

// Finds the link that leads to one listing, and makes it lead to another.
fn YoungEntries.redirect(edit self, from: u32, to: u32) {
  claim @pairs() == (old self).pairs()
  claim if (old self).has_sound_chains() and (old self).is_linked(from) {
    @has_redirected(from, to, old self)
  }

  bucket = @bucket_of(@listings[from].key)
  var at = @buckets[bucket]
  if at == from {
    @buckets[bucket] = to
  } else {
    while @listings[at].next != from {
      invariant if @has_sound_chains() and @is_linked(from) {
        @is_linked(at) and @is_in_chain(at, bucket) and @rank(from) < @rank(at)
      }

      at = @listings[at].next
    }

    @listings[at].next = to
  }
}

fn YoungEntries.bucket_of(self, key: Address) -> Int { word.bucket_of(key, @buckets.size) }

fn bucket_count_for(count: Size) -> Int { max(2 * count, min_buckets) }
