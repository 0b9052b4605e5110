// The moving phase of a collection, which copies the survivors in the order in which they lie.
//
// A full collection slides the old area down over its own garbage, so it needs no second area to
// copy into. The young survivors go after the old ones. If there's no room to slide, the copies are
// made above the old area, and are then lowered together over its upper part.

import masks
import ./area { Area, Survivors }
import ./header
import ./identity
import ./live_map { LiveMap }
import ./word { Address, Word, row_words }

// A run of live words up to this long is copied in one piece of this length, which takes no loop.
const short_run = 12

// How many blocks to copy before their fields are updated, which keeps the copies in the cache.
const blocks_at_once = 32

// How many blocks ahead to load memory.
const prefetch_distance = 8

pub type Scope = young | full

// The room that's reserved for the copies runs from start up to limit.
pub type Evacuation {
  pub readonly scope: Scope,
  // The areas as they were before the collection, which is what hashes are worked out from.
  young_area: Area,
  old_area: Area,
  pub readonly start: Address,
  pub readonly limit: Address,
  // How far above their new addresses the copies are first made.
  pub readonly lift: Size = 0,
}

// Plans to move the young area's objects to the top of the old area.
pub fn Evacuation.of_young(young_area: Area, old_area: Area) -> Evacuation {
  require young_area.top <= old_area.start
  claim result.limit - result.start == room_for(young_area)
  claim result.is_clear_of(young_area) and result.is_clear_of(old_area)

  start = old_area.top
  limit = start + young_area.words_after_move()
  Evacuation { scope: :young, young_area, old_area, start, limit }
}

// Plans to move the objects of both areas to a new old area, at or above floor.
pub fn Evacuation.of_both(
  young_area: Area,
  old_area: Area,
  floor: Address,
  old_survivors: Survivors,
) -> Evacuation {
  require young_area.top <= floor <= old_area.start
  claim result.limit - result.start == room_for(young_area) + room_for(old_area)
  claim result.is_clear_of(young_area) and result.start >= floor
  claim result.is_clear_of(old_area)
    or result.lift == 0 and result.start + old_survivors.growing < old_area.start

  start = old_area.next_start(floor, old_survivors)
  limit = start + young_area.words_after_move() + old_area.words_after_move()
  lift = if start < old_area.start { 0 } else { old_area.top - start }
  Evacuation { scope: :full, young_area, old_area, start, limit, lift }
}

spec fn room_for(area: Area) -> Int { area.top - area.start + area.pending_growth }

// Whether the copies are made above an area.
spec fn Evacuation.is_clear_of(self, area: Area) -> Bool { area.top <= @start + @lift }

pub fn Evacuation.reserved_words(self) -> Size { @limit - @start }

// Gives each survivor its new address, and returns how many words they'll take.
pub fn Evacuation.place_survivors(self, edit live: LiveMap) -> Size {
  claim result <= @limit - @start

  var end = @start
  if @scope is :full { end = live.place(@old_area, end) }
  end = live.place(@young_area, end)
  if end > @limit { panic("a collection needed more room than it reserved") }
  end - @start
}

// Moves the survivors to their new addresses, and updates their fields.
pub fn Evacuation.move_survivors(self, edit memory: [Word], live: LiveMap, moved_words: Size) {
  if @scope is :full { slide(edit memory, live, @old_area, @lift) }
  slide(edit memory, live, @young_area, @lift)
  if @lift > 0 { memory.copy_items(@start + @lift, @start, moved_words) }
  for from in live.growing { @add_hidden_word(edit memory, from, live.new_address(from)) }
}

simd fn slide(edit memory: [Word], live: LiveMap, area: Area, lift: Size) {
  last = live.blocks_below(area.top)
  for first in live.block_of(area.start)..last by blocks_at_once {
    start = live.blocks[first].target + lift
    var end = start
    for block in first..min(first + blocks_at_once, last) {
      prefetch_block(memory, live, block + prefetch_distance)
      end = copy_block(edit memory, live, block, lift)
    }

    update_fields(edit memory[start..end], live)
  }
}

inline fn prefetch_block(memory: [Word], live: LiveMap, block: Int) {
  if live.blocks.get(block)?.live == 0 { return }
  for offset in 0..live_map.block_words by row_words {
    memory.prefetch(live.block_start(block) + offset)
  }
}

// Copies each run of live words, and returns where the next block's go. A run ends at a hidden
// word that's about to be added, which is nil for now.
inline fn copy_block(edit memory: [Word], live: LiveMap, block: Int, lift: Size) -> Int {
  (bits, growth) = (live.blocks[block].live, live.growth_in(block))
  var firsts = bits & (~(bits <<% 1) | (growth <<% 1)), lasts = (bits & ~(bits >> 1)) | growth
  var to: Int = live.blocks[block].target + lift
  while firsts != 0 {
    (first, last) = (masks.first_set_bit(firsts), masks.first_set_bit(lasts))
    copy_run(edit memory, live.block_start(block) + first, to, last + 1 - first)
    to += last + 1 - first
    if ((growth >> last) & 1) != 0 {
      memory[to] = word.nil
      to += 1
    }

    (firsts, lasts) = (masks.clear_first_set_bit(firsts), masks.clear_first_set_bit(lasts))
  }

  to
}

// This may overwrite some words after the copy, but none that has yet to move.
inline fn copy_run(edit memory: [Word], from: Int, to: Int, words: Int) {
  is_clear = to > from or to + short_run <= from
  if words <= short_run and is_clear and max(from, to) + short_run <= memory.size {
    memory.copy_items(from, to, short_run)
  } else {
    memory.copy_items(from, to, words)
  }
}

// Headers and hidden words look like integers, so this needn't know where each object starts.
inline fn update_fields(edit copies: [Word], live: LiveMap) {
  var at = 0
  while at + 64 <= copies.size {
    edit words = copies[at..at + 64]
    var lanes: u64 = 0
    for row in 0..64 by row_words {
      lanes |= word.lanes_pointing_below(words[row..row + row_words], live.condemned_end) <<% row
    }

    while lanes != 0 {
      edit field = words[masks.first_set_bit(lanes)]
      field = word.moved_to(field, live.new_address(word.to_address(field)))
      lanes = masks.clear_first_set_bit(lanes)
    }

    at += 64
  }

  for edit field in copies[at..] { field = live.relocated(field) }
}

fn Evacuation.add_hidden_word(self, edit memory: [Word], from: Address, to: Address) {
  memory[to] = header.after_move(memory[to])
  last = to + header.object_words(memory[to]) - 1
  memory[last] = identity.at(@young_area, @old_area, from)
}
