// The bookkeeping for one area of the heap, young or old.

import ./word { Address }

// Objects lie end to end from start up to top.
pub type Area { pub readonly start: Address, pub readonly top: Address } where start <= top

pub fn Area.new(start: Address) -> Area { Area { start, top: start } }

pub fn Area.used_words(self) -> Int { @top - @start }

// Adds words at the top, and returns the address of the first.
pub fn Area.extend(edit self, words: Size) -> ignorable Address {
  address = @top
  @top += words
  address
}

// Forgets the area's objects, once the live ones have been moved out.
pub fn Area.restart_at(edit self, start: Address) { (@start, @top) = (start, start) }

// Returns where a run of words can start, at or above floor, without touching this area. It prefers
// the gap below, so that the area doesn't climb through memory as it's copied again and again.
pub fn Area.room_beside(self, floor: Address, words: Size) -> Address {
  require floor <= @start
  claim floor <= result <= floor + words + @used_words()
  claim result + words <= @start or result >= @top

  if floor + words <= @start { floor } else { @top }
}
