// The bookkeeping for one area of the heap, young or old.

import ./word { Address }

// Objects lie end to end from start up to top.
pub type Area {
  pub readonly start: Address,
  pub readonly top: Address,
  // How many of the objects here were hashed here, and so will grow by a word if they move.
  pub readonly pending_growth: Size = 0,
  // All the words that this area held before its present objects.
  past_words: Int = 0,
} where start <= top

pub fn Area.new(start: Address) -> Area { Area { start, top: start } }

pub fn Area.used_words(self) -> Int { @top - @start }

// The most room that this area's objects could need after a move.
pub fn Area.words_after_move(self) -> Int { @used_words() + @pending_growth }

pub fn Area.note_hashed(edit self) { @pending_growth += 1 }

// A number for the object at this address that no other object in this area has had, or will have.
pub fn Area.serial(self, address: Address) -> Int { @past_words + (address - @start) }

// Adds words at the top, and returns the address of the first.
pub fn Area.extend(edit self, words: Size) -> ignorable Address {
  address = @top
  @top += words
  address
}

// Forgets the area's objects, once the live ones have been moved out.
pub fn Area.restart_at(edit self, start: Address) {
  self = Area { start, top: start, past_words: @serial(@top) }
}

// Returns where to move this area's objects to, at or above floor. That's below its start if they
// can all slide down, however many grow, and otherwise at its top.
pub fn Area.next_start(self, floor: Address) -> Address {
  require floor <= @start
  claim floor <= result <= @top
  claim result + @pending_growth < @start or result == @top

  // Some room is left below, for later collections to slide into.
  highest = @start - @pending_growth - 1
  if highest < floor { @top } else { min(highest, floor + @used_words() / 64) }
}
