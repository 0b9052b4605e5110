// A hash index from addresses to a number and a value, in which a lookup waits for memory once.
//
// To fit eight keys in two cache lines, it keeps only a 32-bit tag of each. A tag is the whole key
// for any address in the first 32 GB. Keys beyond that share a tag, and the caller tells them
// apart.

part proofs/key_index

import masks
import ./word { Address, Word }

const lanes = 8

const vacant_tag: u32 = 0

// Left by a key that was removed from a full bucket, so that searches still go on to the next. A
// new key takes its lane, or else keys would pile up at the end of a run of such buckets.
const removed_tag: u32 = 1
const far_tag: u32 = 0xffff_ffff

type Lane = Int where 0 <= it < lanes

type Bucket {
  tags: [u32; lanes] = [vacant_tag; lanes],
  numbers: [u32; lanes] = [0; lanes],
  values: [Word; lanes] = [word.nil; lanes],
}

// Where a key is filed. It's good until the index is next emptied.
pub type Place { bucket: Int, lane: Lane }

pub Place is Equal

pub type KeyIndex {
  buckets: List<Bucket>,
  // How many keys it can hold, which leaves enough vacant lanes to keep searches short.
  pub readonly capacity: Int,
  // Where each key is filed.
  pub readonly places: ProofOnly<SpecMap<Int, Place>> = proof_only(SpecMap()),
}

pub fn KeyIndex.new() -> KeyIndex {
  claim result.is_valid() and result.is_empty()

  KeyIndex { buckets: [Bucket {}], capacity: capacity_of(1) }
}

// `is_key` says whether a number was filed with this key, if the tags can't tell.
pub inline fn KeyIndex.find(self, key: Address, is_key: fn(u32) -> Bool) -> Place? {
  spec is_sound = @is_valid() and every other, place in @places {
    is_key(@number_at(place)) returns is_match and is_match == (other == key)
  }

  claim if is_sound { result == @places.get(key) }

  tag = tag_of(key)
  var at = @home_of(key)
  loop {
    invariant if is_sound and @places.get(key) is some(place) {
      not is_between(@home_of(key), at, place.bucket)
    }

    @buckets.prefetch(at)
    bucket = @buckets[at]
    var matches = bucket.lanes_where(other => other == tag)
    while matches != 0 {
      invariant every lane in 0..64 {
        if has_bit(matches, lane) { lane < lanes and bucket.tags[lane] == tag }
      }

      invariant if is_sound and @places.get(key) is some(place) and place.bucket == at {
        has_bit(matches, place.lane)
      }

      lane = masks.first_set_bit(matches)
      if tag != far_tag or is_key(bucket.numbers[lane]) { return Place { bucket: at, lane } }
      matches = masks.clear_first_set_bit(matches)
    }

    if bucket.has_vacancy() { return none }
    at = @next(at)
  }
}

pub fn KeyIndex.number(self, place: Place) -> u32 { @buckets[place.bucket].numbers[place.lane] }

pub fn KeyIndex.value(self, place: Place) -> Word { @buckets[place.bucket].values[place.lane] }

pub inline fn KeyIndex.set_number(edit self, place: Place, number: u32) {
  claim @has_refiled(place, (number, (old self).value_at(place)), old self)

  @buckets[place.bucket].numbers[place.lane] = number
}

pub inline fn KeyIndex.set_value(edit self, place: Place, value: Word) {
  claim @has_refiled(place, ((old self).number_at(place), value), old self)

  @buckets[place.bucket].values[place.lane] = value
}

// Files a key that isn't here. The caller has to keep within `capacity`.
pub inline fn KeyIndex.add(edit self, key: Address, number: u32, value: Word) {
  claim if (old self).is_valid() and not (old @places).has(key) {
    @is_valid() and @get(key) == (number, value) and @agrees_but_for(key, old self)
  }

  // Only the keys that are here now can push a key away from its home.
  claim @places.get(key) is some(place)
    and (old self).is_crowded_between(@home_of(key), place.bucket)

  var at = @home_of(key)
  loop {
    invariant @is_crowded_between(@home_of(key), at)

    free = @buckets[at].lanes_where(tag => tag <= removed_tag)
    if free != 0 {
      edit bucket = @buckets[at]
      lane = masks.first_set_bit(free)
      @capacity += Int(bucket.tags[lane] == removed_tag)
      (bucket.tags[lane], bucket.numbers[lane], bucket.values[lane]) = (tag_of(key), number, value)
      @places = proof_only(@places.with_entry(key, Place { bucket: at, lane }))
      return
    }

    at = @next(at)
  }
}

pub fn KeyIndex.remove(edit self, place: Place, key: ProofOnly<Address>) {
  claim if (old self).is_valid() and (old @places).get(key) == place {
    @is_valid() and @get(key) is none and @agrees_but_for(key, old self)
  }

  claim @number_at(place) == (old self).number_at(place)

  edit bucket = @buckets[place.bucket]
  was_full = not bucket.has_vacancy()
  bucket.tags[place.lane] = if was_full { removed_tag } else { vacant_tag }
  @capacity -= Int(was_full)
  @places = proof_only(@places.without(key))
}

// Starts to load the bucket that a key will be filed in.
pub fn KeyIndex.prefetch(self, key: Address) { @buckets.prefetch(@home_of(key)) }

// Empties the index, and gives it room for more than this many keys.
pub fn KeyIndex.reset(edit self, key_count: Size) {
  claim @is_valid() and @is_empty()

  @places = proof_only(SpecMap())
  @buckets.clear()
  @buckets.grow_to(buckets_for(key_count), Bucket {})
  @capacity = capacity_of(@buckets.size)
}

// Empties the index without allocating. If it's far too large for this many keys, it shrinks, so
// that emptying it again takes time in proportion to them.
pub fn KeyIndex.clear(edit self, key_count: Size) {
  claim @is_valid() and @is_empty()

  @places = proof_only(SpecMap())
  if @buckets.size > 4 * buckets_for(key_count) { @buckets.truncate(buckets_for(key_count)) }
  @buckets.fill(Bucket {})
  @capacity = capacity_of(@buckets.size)
}

// Gives back the memory of the buckets that it no longer has.
pub fn KeyIndex.shrink(edit self) {
  claim identical(self, old self)

  @buckets.shrink_to_fit()
}

fn KeyIndex.home_of(self, key: Address) -> Int { word.bucket_of(key, @buckets.size) }

fn KeyIndex.next(self, at: Int) -> Int {
  if at + 1 == @buckets.size { 0 } else { at + 1 }
}

inline fn Bucket.lanes_where(self, test: fn(u32) -> Bool) -> u64 {
  claim every lane in 0..64 {
    has_bit(result, lane) == (lane < lanes and test(@tags[lane]))
  }

  var found: u32 = 0
  for lane in 0..lanes {
    found |= if test(@tags[lane]) { u32(1) << lane } else { 0 }
  }

  found
}

fn Bucket.has_vacancy(self) -> Bool {
  claim result == not @is_full()

  @lanes_where(tag => tag == vacant_tag) != 0
}

fn tag_of(key: Address) -> u32 { u32(min(key + removed_tag + 1, far_tag)) }

fn buckets_for(key_count: Size) -> Int { 1 + key_count * 2 / lanes }

fn capacity_of(bucket_count: Size) -> Int { bucket_count * lanes * 3 / 4 }
