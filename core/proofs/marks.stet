// What a live map's bits mean, for claims to use.

// A set of addresses. Each is moved up by `skew`, and then has a bit in `words`.
pub spec data Bitmap { skew: Int, words: List<u64> }

pub spec fn Bitmap.word(self, block: Int) -> u64 { @words.get(block) else 0 }

pub spec fn Bitmap.has(self, address: Int) -> Bool {
  opaque
  has_bit(@word((address + @skew).floor_div(64)), (address + @skew).floor_mod(64))
}

pub spec fn Bitmap.count_below(self, address: Int) -> Int {
  opaque

  decreases max(address + @skew, 0)

  if address + @skew <= 0 { 0 } else { @count_below(address - 1) + Int(@has(address - 1)) }
}

pub spec fn Bitmap.count(self, from: Int, to: Int) -> Int { @count_below(to) - @count_below(from) }

pub spec fn ones_below(bits: u64, bit: Int) -> Int {
  require 0 <= bit <= 64

  if bit == 64 { bits.count_ones() } else { (bits & ~(u64.max_value() <<% bit)).count_ones() }
}

// The words that survive a collection, and those of them that a new hidden word will follow.
pub spec data Marks { live: Bitmap, growth: Bitmap }

// The room that the survivors between two addresses will take.
pub spec fn Marks.room(self, from: Int, to: Int) -> Int {
  @live.count(from, to) + @growth.count(from, to)
}

pub proof fn count_of_next(bitmap: Bitmap, address: Int) {
  claim bitmap.count_below(address + 1) == bitmap.count_below(address) + Int(bitmap.has(address))
}

pub proof fn count_rises(bitmap: Bitmap, from: Int, to: Int) {
  require from <= to
  decreases to - from
  claim 0 <= bitmap.count_below(to) - bitmap.count_below(from) <= to - from

  if from < to { count_rises(bitmap, from, to - 1) }
}

// A count is level across a gap, and keeps step with the address across a run.
pub proof fn count_across(bitmap: Bitmap, from: Int, to: Int, is_run: Bool) {
  require from <= to, every at in from..to { bitmap.has(at) == is_run }
  decreases to - from
  claim bitmap.count_below(to) == bitmap.count_below(from) + if is_run { to - from } else { 0 }

  if from < to { count_across(bitmap, from, to - 1, is_run) }
}

pub proof fn count_in_block(bitmap: Bitmap, block: Int, bit: Int) {
  require 0 <= bit <= 64
  decreases bit

  first = 64 * block - bitmap.skew
  claim bitmap.count_below(first + bit)
    == bitmap.count_below(first) + ones_below(bitmap.word(block), bit)

  if bit > 0 {
    count_in_block(bitmap, block, bit - 1)
    ones_below_next(bitmap.word(block), bit - 1)
  }
}

proof fn ones_below_next(bits: u64, bit: Int) {
  require 0 <= bit < 64
  claim ones_below(bits, bit + 1) == ones_below(bits, bit) + Int(has_bit(bits, bit)) by {
    cases bit
  }
}

// Each word's room is inside that of any range that it's in.
pub proof fn room_rises(marks: Marks, from: Int, to: Int) {
  require from <= to
  claim marks.room(from, to) >= 0
  claim every at in from..to {
    marks.room(from, at) >= 0
      and marks.room(at, to) >= Int(marks.live.has(at)) + Int(marks.growth.has(at))
  } by {
    count_rises(marks.live, at + 1, to)
    count_rises(marks.growth, at + 1, to)
  }
}
