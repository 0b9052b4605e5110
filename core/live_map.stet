// A bit for each word that survives a collection, which is enough to work out where each will go.
//
// Survivors keep their order, so a word's new address is a count of the bits before it. Finding it
// never reads the object, which would usually miss the cache.

part proofs/live_map

import ./area { Area, Survivors }
import ./header
import ./proofs/layout { Layout }
import ./proofs/marks { Bitmap, Marks }
import ./word { Address, Word }

pub const block_words = 64

type Bit = Int where 0 <= it < block_words

// `target` is where the block's first live word goes.
pub data Block { live: u64 = 0, target: Address = 0 }

pub type LiveMap {
  // Objects below this are moved or die.
  pub readonly condemned_end: Address = 0,
  // Added to each address, so that no block has words of both areas.
  pub readonly skew: Bit = 0,
  pub readonly blocks: List<Block> = [],
  // A bit for the last word of each survivor that grows. It ends at the last block that has one.
  growth: List<u64> = [],
  // The addresses of those survivors.
  pub readonly growing: List<Address> = [],
  // The objects that are being marked.
  pub readonly layout: ProofOnly<Layout> = proof_only(Layout {}),
}

pub fn LiveMap.new(young_end: Address) -> LiveMap {
  claim (young_end + result.skew) % block_words == 0

  LiveMap { skew: (-young_end).floor_mod(block_words) }
}

// Starts a collection, in which nothing is live yet.
pub fn LiveMap.reset(edit self, condemned_end: Address, layout: ProofOnly<Layout>) {
  claim every at: Int { not @marks().live.has(at) and not @marks().growth.has(at) }
  claim @condemned_end == condemned_end and @growing.is_empty() and @skew == old @skew
  claim identical(@layout, layout)

  (@condemned_end, @layout) = (condemned_end, layout)
  @blocks.clear()
  @blocks.grow_to(@blocks_below(condemned_end) + 1, Block {})  // `mark_small` needs the spare one.
  @growth.clear()
  @growing.clear()
}

pub fn LiveMap.block_of(self, address: Address) -> Int { (address + @skew) >> 6 }

pub fn LiveMap.blocks_below(self, end: Address) -> Int { (end + @skew).ceil_div(block_words) }

// The address that a block's lowest bit stands for.
pub fn LiveMap.block_start(self, block: Int) -> Int { block * block_words - @skew }

pub fn LiveMap.growth_in(self, block: Int) -> u64 { @growth.get(block) else 0 }

pub fn LiveMap.prefetch(self, address: Address) { @blocks.prefetch(@block_of(address)) }

pub fn LiveMap.is_marked(self, address: Address) -> Bool {
  claim result == @marks().live.has(address)

  ((@blocks[@block_of(address)].live >> @bit_of(address)) & 1) != 0
}

// Whether the object at this address is known to survive. That's final once marking has finished.
pub fn LiveMap.survives(self, address: Address) -> Bool {
  address >= @condemned_end or @is_marked(address)
}

pub inline fn LiveMap.mark_small(edit self, address: Address, words: Int) {
  require 0 < words < block_words
  claim @has_marked(address, words, old self)

  (block, bit, bits) = (@block_of(address), @bit_of(address), (u64(1) << words) - 1)
  @blocks[block + 1].live |= (bits >> 1) >> (63 - bit)
  @blocks[block].live |= bits <<% bit
}

pub fn LiveMap.mark(edit self, address: Address, words: Size) {
  claim @has_marked(address, words, old self)

  var block = @block_of(address), end = @bit_of(address) + words
  var bits = u64.max_value() <<% @bit_of(address)
  while end > block_words {
    invariant @block_start(block) + end == address + words and block >= @block_of(address)
    invariant bits
      == u64.max_value() <<% if block == @block_of(address) { @bit_of(address) } else { 0 }
    invariant @has_marked(address, max(@block_start(block) - address, 0), old self)

    @blocks[block].live |= bits
    (block, end, bits) = (block + 1, end - block_words, u64.max_value())
  }

  @blocks[block].live |= bits & (u64.max_value() >> (block_words - end))
}

// Leaves room for a hidden word after a marked object.
pub fn LiveMap.mark_growing(edit self, address: Address, words: Size) {
  claim every at: Int {
    @marks().growth.has(at) == ((old self).marks().growth.has(at) or at == address + words - 1)
  }

  claim identical(self, LiveMap { ..old self, growth: @growth, growing: old @growing + [address] })

  last = address + words - 1
  @growth.grow_to(@block_of(last) + 1, 0)
  @growth[@block_of(last)] |= u64(1) << @bit_of(last)
  @growing.push(address)
}

pub simd fn LiveMap.survivors_in(self, area: Area) -> Survivors {
  claim result.words == @marks().live.count(@low(area), @high(area))
  claim result.growing == @marks().growth.count(@low(area), @high(area))

  var survivors = Survivors {}
  for block in @block_of(area.start)..@blocks_below(area.top) {
    invariant survivors.words == @marks().live.count(@low(area), @block_start(block))
    invariant survivors.growing == @marks().growth.count(@low(area), @block_start(block))

    proof counts_in_block(self, block, block_words)
    survivors.words += @blocks[block].live.count_ones()
    survivors.growing += @growth_in(block).count_ones()
  }

  survivors
}

// Gives the survivors in an area their places, from `start` up, and returns where they end.
pub simd fn LiveMap.place(edit self, area: Area, start: Address) -> Address {
  claim result == start + @marks().room(@low(area), @high(area))
  claim @is_placed(area, start)
  claim @has_same_marks(old self)
  claim every at: Int {
    if not @low(area) <= at < @high(area) { @position(at) == (old self).position(at) }
  }

  var target = start
  for block in @block_of(area.start)..@blocks_below(area.top) {
    invariant target == start + @marks().room(@low(area), @block_start(block))

    proof counts_in_block(self, block, block_words)
    @blocks[block].target = target
    target += @blocks[block].live.count_ones() + @growth_in(block).count_ones()
  }

  proof targets_place_words(self, area, start)
  target
}

// Where a condemned survivor goes, once they've all been placed.
pub inline fn LiveMap.new_address(self, address: Address) -> Address {
  claim result == @position(address)

  proof counts_in_block(self, @block_of(address), @bit_of(address))
  block = @block_of(address)
  before = ~(u64.max_value() <<% @bit_of(address))
  words = (@blocks[block].live & before).count_ones() + (@growth_in(block) & before).count_ones()
  @blocks[block].target + words
}

// What to store in place of a surviving value. Don't pass that to it again, since a new address
// can look condemned too.
pub inline fn LiveMap.relocated(self, value: Word) -> Word {
  claim result == @forwarded(value)

  if not word.points_below(value, @condemned_end) { return value }
  word.moved_to(value, @new_address(word.to_address(value)))
}

pub inline fn LiveMap.relocate_all(self, edit values: [Word]) {
  claim every at in 0..values.size { values[at] == @forwarded((old values)[at]) }

  for edit value in values { value = @relocated(value) }
}

pub inline fn LiveMap.relocate_at(self, edit values: [Word], places: [Size]) {
  spec are_distinct = every position, at in places {
    every earlier in 0..position { places[earlier] != at }
  }

  claim if are_distinct {
    every at in 0..values.size {
      values[at] == if places.has(at) { @forwarded((old values)[at]) } else { (old values)[at] }
    }
  }

  for position, at in places {
    invariant if are_distinct {
      every other in 0..values.size {
        was = (old values)[other]
        values[other] == if places[..position].has(other) { @forwarded(was) } else { was }
      }
    }

    values[at] = @relocated(values[at])
  }
}

fn LiveMap.bit_of(self, address: Address) -> Bit { (address + @skew) & 63 }
