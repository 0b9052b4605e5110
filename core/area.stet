// The bookkeeping for one area of the heap, young or old.

import ./word { Address }

// Objects lie end to end from start up to top.
pub type Area {
  pub readonly start: Address,
  pub readonly top: Address,
  // How many of the objects here were hashed here, and so will grow by a word if they move.
  pub readonly pending_growth: Size = 0,
  // All the words that this area held before its present objects.
  pub readonly past_words: Int = 0,
} where start <= top

// The words that an area's survivors take up before they move, and how many of them will grow.
pub data Survivors { words: Size = 0, growing: Size = 0 }

pub fn Area.new(start: Address) -> Area { Area { start, top: start } }

pub fn Area.used_words(self) -> Int { @top - @start }

// The most room that this area's objects could need after a move.
pub fn Area.words_after_move(self) -> Int { @used_words() + @pending_growth }

pub fn Area.note_hashed(edit self) { @pending_growth += 1 }

pub spec fn Area.has_counted(self, before: Area, is_hashed: Bool) -> Bool {
  (@start, @top, @past_words) == (before.start, before.top, before.past_words)
    and @pending_growth == before.pending_growth + Int(is_hashed)
}

// A number for the object at this address that no other object in this area has had, or will have.
pub fn Area.serial(self, address: Address) -> Int { @past_words + (address - @start) }

// Adds words at the top, and returns the address of the first.
pub fn Area.extend(edit self, words: Size) -> ignorable Address {
  address = @top
  @top += words
  address
}

pub spec fn Area.extends(self, before: Area, from: Int, to: Int) -> Bool {
  before.top == from
    and @top == to
    and (@start, @pending_growth, @past_words)
      == (before.start, before.pending_growth, before.past_words)
}

// Forgets the area's objects, once the live ones have been moved out.
pub fn Area.restart_at(edit self, start: Address) {
  self = Area { start, top: start, past_words: @serial(@top) }
}

pub spec fn Area.is_restart_of(self, before: Area, start: Int) -> Bool {
  @start == start
    and @pending_growth == 0
    and @past_words == before.past_words + before.top - before.start
}

// Returns where to move this area's survivors to, at or above floor. That's below its start if they
// can all slide down. Otherwise it's high enough that they all go up.
pub fn Area.next_start(self, floor: Address, survivors: Survivors) -> Address {
  require floor <= @start
  claim floor <= result <= @top
  claim result + survivors.growing < @start
    or result >= @start and (result + survivors.words > @top or result == @top)

  // Either way, some room is left below for later collections to slide into.
  highest = @start - survivors.growing - 1
  if highest >= floor { return min(highest, floor + @used_words() / 64) }
  @top - (survivors.words - 1).clamp(0, @used_words() / 2)
}
