// The bookkeeping for one area of the heap, young or old.

import ./word { Address }

// Objects lie end to end from start up to top.
pub type Area { pub readonly start: Address, pub readonly top: Address }

pub fn Area.new(start: Address) -> Area { Area { start, top: start } }

pub fn Area.used_words(self) -> Int { @top - @start }

// Adds words at the top, and returns the address of the first.
pub fn Area.extend(edit self, words: Size) -> ignorable Address {
  address = @top
  @top += words
  address
}
