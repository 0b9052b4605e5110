// The terms that the index's claims are stated in.

part of key_index

// The number and the value that a key is filed with.
pub spec fn KeyIndex.get(self, key: Int) -> (u32, Word)? {
  place = try @places.get(key)
  (@number_at(place), @value_at(place))
}

pub spec fn KeyIndex.is_empty(self) -> Bool {
  every key: Int { not @places.has(key) }
}

pub spec fn KeyIndex.agrees_but_for(self, key: Int, before: KeyIndex) -> Bool {
  every other: Int {
    if other != key { @get(other) == before.get(other) }
  }
}

pub spec fn KeyIndex.has_refiled(self, place: Place, filed: (u32, Word), before: KeyIndex) -> Bool {
  identical(@places, before.places)
    and if before.is_valid() {
      @is_valid() and every key: Int {
        @get(key) == if @places.get(key) == place { some(filed) } else { before.get(key) }
      }
    }
}

// Whether each key has a lane of its own that a search will come to, and no other lane has a key.
pub spec fn KeyIndex.is_valid(self) -> Bool {
  (every key, place in @places {
    0 <= key < word.address_end
      and 0 <= place.bucket < @buckets.size
      and @bucket_at(place.bucket).tags[place.lane] == tag_of(key)
      and @is_full_between(@home_of(key), place.bucket)
  })
    and (every key, place in @places {
      every other, its_place in @places {
        if place == its_place { key == other }
      }
    })
    and every at in 0..@buckets.size {
      every lane in 0..lanes {
        if @buckets[at].tags[lane] > removed_tag {
          any _, place in @places { place.bucket == at and place.lane == lane }
        }
      }
    }
}

pub spec fn KeyIndex.number_at(self, place: Place) -> u32 {
  @bucket_at(place.bucket).numbers[place.lane]
}

pub spec fn KeyIndex.value_at(self, place: Place) -> Word {
  @bucket_at(place.bucket).values[place.lane]
}

spec fn KeyIndex.bucket_at(self, at: Int) -> Bucket { @buckets.get(at) else Bucket {} }

spec fn Bucket.is_full(self) -> Bool {
  every lane in 0..lanes { @tags[lane] != vacant_tag }
}

spec fn KeyIndex.is_full_between(self, from: Int, to: Int) -> Bool {
  every at in 0..@buckets.size {
    if is_between(from, to, at) { @buckets[at].is_full() }
  }
}

spec fn KeyIndex.is_crowded_between(self, from: Int, to: Int) -> Bool {
  every at in 0..@buckets.size {
    if is_between(from, to, at) {
      every lane in 0..lanes { @buckets[at].tags[lane] > removed_tag }
    }
  }
}

// A search wraps around at the last bucket.
spec fn is_between(from: Int, to: Int, at: Int) -> Bool {
  if from <= to { from <= at < to } else { from <= at or at < to }
}
