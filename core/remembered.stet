// A remembered set: the places outside the young area that may refer to a young object. It lets a
// young collection skip all other places, even those in the same large object.

import ./word { Word }

const prefetch_distance = 32

// A flag in each listed word keeps its place from being listed twice.
pub type RememberedSet { pub readonly places: List<Size> }

pub fn RememberedSet.new() -> RememberedSet { RememberedSet { places: [] } }

// The write barrier. Every write to a place that the set covers has to come through here.
pub fn RememberedSet.store(edit self, edit words: [Word], at: Size, value: Word, is_young: Bool) {
  was_listed = word.is_remembered(words[at])
  if is_young and not was_listed { @places.push(at) }
  words[at] = word.with_remembered(value, is_young or was_listed)
}

// Starts to load a place that a loop over them will soon come to.
pub fn RememberedSet.prefetch_after(self, words: [Word], position: Size) {
  if @places.get(position + prefetch_distance) is some(at) { words.prefetch(at) }
}

// Empties the set, and replaces the value in each of its places.
pub inline fn RememberedSet.drain(edit self, edit words: [Word], update: fn(Word) -> Word) {
  for position, at in @places {
    @prefetch_after(words, position)
    words[at] = update(word.with_remembered(words[at], false))
  }

  @places.clear()
}

pub fn RememberedSet.clear(edit self, edit words: [Word]) { @drain(edit words, value => value) }
