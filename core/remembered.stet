// A remembered set: the places outside the young area that may refer to a young object. It lets a
// young collection skip all other places, even those in the same large object.

import ./live_map { LiveMap }
import ./word { Word, peek }

const prefetch_distance = 32

// A flag in each listed word keeps its place from being listed twice.
pub type RememberedSet { pub readonly places: List<Size> }

pub fn RememberedSet.new() -> RememberedSet { RememberedSet { places: [] } }

// The write barrier. Every write to a place that the set covers has to come through here.
pub fn RememberedSet.store(edit self, edit words: [Word], at: Size, value: Word, is_young: Bool) {
  was_listed = word.is_remembered(words[at])
  if is_young and not was_listed { @places.push(at) }
  words[at] = word.with_remembered(value, is_young or was_listed)
}

// Starts to load a place that a loop over them will soon come to.
pub fn RememberedSet.prefetch_after(self, words: [Word], position: Size) {
  if @places.get(position + prefetch_distance) is some(at) { words.prefetch(at) }
}

// Empties the set, and updates the value in each of its places.
pub inline fn RememberedSet.drain(edit self, edit words: [Word], live: LiveMap) {
  // A place may be listed twice, which is harmless if no new address looks condemned.
  spec is_safe = every at in old @places { live.is_final(live.forwarded(unflagged(old words, at))) }

  claim @places.is_empty()
  claim if is_safe {
    every at: Size {
      peek(words, at)
        == if (old @places).has(at) {
          live.forwarded(unflagged(old words, at))
        } else {
          peek(old words, at)
        }
    }
  }

  for position, at in @places {
    invariant if is_safe {
      every other: Size {
        peek(words, other)
          == if @places[..position].has(other) {
            live.forwarded(unflagged(old words, other))
          } else {
            peek(old words, other)
          }
      }
    }

    @prefetch_after(words, position)
    words[at] = live.relocated(word.with_remembered(words[at], false))
  }

  @places.clear()
}

pub fn RememberedSet.clear(edit self, edit words: [Word]) {
  claim @places.is_empty()
  claim every at: Size {
    peek(words, at)
      == if (old @places).has(at) { unflagged(old words, at) } else { peek(old words, at) }
  }

  for position, at in @places {
    invariant every other: Size {
      peek(words, other)
        == if @places[..position].has(other) {
          unflagged(old words, other)
        } else {
          peek(old words, other)
        }
    }

    @prefetch_after(words, position)
    words[at] = word.with_remembered(words[at], false)
  }

  @places.clear()
}

spec fn unflagged(words: [Word], at: Int) -> Word { word.with_remembered(peek(words, at), false) }
