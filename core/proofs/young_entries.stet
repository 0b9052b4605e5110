// Why a search of its bucket's chain comes to every listing.

part of young_entries

// A listing that's in no chain has a negative one.
spec data Rank { value: Int }

// Each listing's key and number.
pub spec fn YoungEntries.pairs(self) -> [(Address, u32)] {
  @listings.map(listing => (listing.key, listing.number))
}

pub spec fn YoungEntries.is_valid(self) -> Bool {
  @has_sound_chains()
    and @ranks.size == @listings.size
    and every at, listing in @listings { @is_linked(at) and listing.key <= @highest_key }
}

// Whether each chain has all of its bucket's linked listings, in order of rank.
spec fn YoungEntries.has_sound_chains(self) -> Bool {
  @listings.size <= end_of_chain
    and (every bucket in 0..@buckets.size { @is_in_chain(@first(bucket), bucket) })
    and (every at in 0..@listings.size {
      if @is_linked(at) {
        @is_at_or_after(at, @first(@home(at)))
          and @is_in_chain(@next(at), @home(at))
          and (@next(at) == end_of_chain or @rank(@next(at)) < @rank(at))
      }
    })
    and every at in 0..@listings.size {
      every other in 0..@listings.size {
        if @is_linked(at) and @is_linked(other) and at != other and @home(at) == @home(other) {
          @rank(other) != @rank(at)
            and if @rank(other) < @rank(at) { @is_at_or_after(other, @next(at)) }
        }
      }
    }
}

// Whether the links that led to one listing lead to another, and the rest are as they were.
spec fn YoungEntries.has_redirected(self, from: Int, to: Int, before: YoungEntries) -> Bool {
  identical(self, YoungEntries { ..before, listings: @listings, buckets: @buckets })
    and @buckets.size == before.buckets.size
    and @listings.size == before.listings.size
    and (every at in 0..@listings.size { @home(at) == before.home(at) })
    and (every bucket in 0..@buckets.size {
      @first(bucket) == if before.first(bucket) == from { to } else { before.first(bucket) }
    })
    and every at in 0..@listings.size {
      if @is_linked(at) {
        @next(at) == if before.next(at) == from { to } else { before.next(at) }
      }
    }
}

spec fn YoungEntries.is_in_chain(self, link: Int, bucket: Int) -> Bool {
  link == end_of_chain or @is_linked(link) and @home(link) == bucket
}

spec fn YoungEntries.is_at_or_after(self, at: Int, link: Int) -> Bool {
  link != end_of_chain and @rank(at) <= @rank(link)
}

spec fn YoungEntries.is_linked(self, at: Int) -> Bool {
  0 <= at < @listings.size and @rank(at) >= 0
}

spec fn YoungEntries.rank(self, at: Int) -> Int { @ranks.get(at)?.value else -1 }

spec fn YoungEntries.home(self, at: Int) -> Int { @bucket_of(@listings.get(at)?.key else 0) }

spec fn YoungEntries.first(self, bucket: Int) -> Int { @buckets.get(bucket) else end_of_chain }

spec fn YoungEntries.next(self, at: Int) -> Int { @listings.get(at)?.next else end_of_chain }

spec fn with_rank(ranks: [Rank], at: Int, value: Int) -> [Rank] {
  if 0 <= at < ranks.size { ranks.with_item_at(at, Rank { value }) } else { ranks }
}
