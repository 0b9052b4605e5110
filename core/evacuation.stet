// The moving phase of a collection, which copies the survivors in the order in which they lie.
//
// A full collection slides the old area down over its own garbage, so it needs no second area to
// copy into. The young survivors go after the old ones. If there's no room to slide, the copies are
// made above the old area, and are then lowered together over its upper part.

part proofs/moving, proofs/placing, proofs/slide

import masks
import ./area { Area, Survivors }
import ./header
import ./identity
import ./live_map { LiveMap }
import ./proofs/marks
import ./word { Address, Word, peek, row_words }

// A run of live words up to this long is copied in one piece of this length, which takes no loop.
const short_run = 12

// How many blocks to copy before their fields are updated, which keeps the copies in the cache.
const blocks_at_once = 32

// How many blocks ahead to load memory.
const prefetch_distance = 8

pub type Scope = young | full

// The room that's reserved for the copies runs from start up to limit.
pub type Evacuation {
  pub readonly scope: Scope,
  // The areas as they were before the collection, which is what hashes are worked out from.
  pub readonly young_area: Area,
  pub readonly old_area: Area,
  pub readonly start: Address,
  pub readonly limit: Address,
  // How far above their new addresses the copies are first made.
  pub readonly lift: Size = 0,
}
  claim @limit - @start
    == room_for(@young_area) + if @scope is :full { room_for(@old_area) } else { 0 }
  claim @young_area.top <= @start
  claim if @start < @old_area.start {
    @scope is :full and @lift == 0
  } else {
    @start + @lift == @old_area.top
  }
  claim if @scope is :young { @lift == 0 }

// Plans to move the young area's objects to the top of the old area.
pub fn Evacuation.of_young(young_area: Area, old_area: Area) -> Evacuation {
  require young_area.top <= old_area.start
  claim result.limit - result.start == room_for(young_area)
  claim result.is_clear_of(young_area) and result.is_clear_of(old_area)

  start = old_area.top
  limit = start + young_area.words_after_move()
  Evacuation { scope: :young, young_area, old_area, start, limit }
}

// Plans to move the objects of both areas to a new old area, at or above floor.
pub fn Evacuation.of_both(
  young_area: Area,
  old_area: Area,
  floor: Address,
  old_survivors: Survivors,
) -> Evacuation {
  require young_area.top <= floor <= old_area.start
  claim result.limit - result.start == room_for(young_area) + room_for(old_area)
  claim result.is_clear_of(young_area) and result.start >= floor
  claim result.is_clear_of(old_area)
    or result.lift == 0 and result.start + old_survivors.growing < old_area.start

  start = old_area.next_start(floor, old_survivors)
  limit = start + young_area.words_after_move() + old_area.words_after_move()
  lift = if start < old_area.start { 0 } else { old_area.top - start }
  Evacuation { scope: :full, young_area, old_area, start, limit, lift }
}

spec fn room_for(area: Area) -> Int { area.top - area.start + area.pending_growth }

// Whether the copies are made above an area.
spec fn Evacuation.is_clear_of(self, area: Area) -> Bool { area.top <= @start + @lift }

pub fn Evacuation.reserved_words(self) -> Size { @limit - @start }

// Gives each survivor its new address, and returns how many words they'll take.
pub fn Evacuation.place_survivors(self, edit live: LiveMap) -> Size {
  claim result <= @limit - @start
  claim live.has_same_marks(old live) and result == @room_needed(live)
  claim if live.high(@young_area) <= live.low(@old_area) { @has_placed(live) }

  var end = @start
  if @scope is :full { end = live.place(@old_area, end) }
  end = live.place(@young_area, end)
  if end > @limit { panic("a collection needed more room than it reserved") }
  end - @start
}

// Moves the survivors to their new addresses, and updates their fields.
pub fn Evacuation.move_survivors(self, edit memory: [Word], live: LiveMap, moved_words: Size) {
  claim if @is_ready(old memory, live, moved_words) {
    (every at: Int {
      if live.moves(at) { @has_moved(memory, old memory, live, at) }
    }) and is_same_below(memory, old memory, @start)
  }

  spec is_ready = @is_ready(memory, live, moved_words)
  @copy_survivors(edit memory, live, moved_words)
  spec copies = memory
  proof if is_ready {
    objects_are_copied(self, memory, old memory, live, moved_words)
  }

  for done, from in live.growing {
    invariant if is_ready { @has_grown(memory, copies, live, live.growing[..done]) }

    spec before = memory
    @add_hidden_word(edit memory, from, live.new_address(from))
    proof if is_ready {
      one_more_has_grown(self, memory, before, copies, live, done, moved_words)
    }
  }
}

fn Evacuation.copy_survivors(self, edit memory: [Word], live: LiveMap, moved_words: Size) {
  spec is_ready = @suits(live) and @has_placed(live) and moved_words == @room_needed(live)

  claim if is_ready {
    has_copied(memory, old memory, live, 0, live.condemned_end, 0, true)
      and is_same_below(memory, old memory, @start)
  }

  proof if is_ready { areas_can_slide(self, live) }
  if @scope is :full { slide(edit memory, live, @old_area, @lift) }

  // The old survivors have been copied, and sliding the young ones has to leave them alone.
  prove if is_ready and @scope is :full {
    has_copied(memory, old memory, live, @old_area.start, @old_area.top, @lift, true)
  }

  prove if is_ready { is_same_below(memory, old memory, @start + @lift) }
  slide(edit memory, live, @young_area, @lift)
  prove if is_ready {
    has_copied(memory, old memory, live, 0, live.condemned_end, @lift, true)
  }

  spec lifted = memory
  if @lift > 0 { memory.copy_items(@start + @lift, @start, moved_words) }

  // Lowering the copies together brings each to its new address.
  prove every at in 0..live.condemned_end {
    if is_ready and live.marks().live.has(at) {
      peek(memory, live.position(at)) == peek(lifted, live.position(at) + @lift)
    }
  } by {
    prove @start <= live.position(at) < @start + moved_words
  }
}

simd fn slide(edit memory: [Word], live: LiveMap, area: Area, lift: Size) {
  spec low = live.low(area)
  spec high = live.high(area)
  spec first_copy = live.position(low) + lift
  spec is_safe = can_slide(live, area, lift)

  claim if is_safe {
    has_copied(memory, old memory, live, low, high, lift, true)
      and is_same_below(memory, old memory, first_copy)
  }

  claim if low == high { memory == old memory }

  last = live.blocks_below(area.top)
  for first in live.block_of(area.start)..last by blocks_at_once {
    // The earlier blocks are copied and updated, and no live word of a later one is overwritten.
    invariant if is_safe { has_slid(memory, old memory, live, area, lift, first, first) }

    start = live.blocks[first].target + lift
    var end = start
    for block in first..min(first + blocks_at_once, last) {
      invariant if is_safe { has_slid(memory, old memory, live, area, lift, first, block) }
      invariant if is_safe {
        end == first_copy + live.marks().room(low, 64 * block - live.skew)
      }

      prefetch_block(memory, live, block + prefetch_distance)
      proof if is_safe { copies_keep_order(live, area, block) }
      end = copy_block(edit memory, live, block, lift)
    }

    proof if is_safe {
      copies_keep_order(live, area, first)
      copies_keep_order(live, area, min(first + blocks_at_once, last))
    }

    update_fields(edit memory[start..end], live)
  }
}

inline fn prefetch_block(memory: [Word], live: LiveMap, block: Int) {
  if live.blocks.get(block)?.live == 0 { return }
  for offset in 0..live_map.block_words by row_words {
    memory.prefetch(live.block_start(block) + offset)
  }
}

// Copies each run of live words, and returns where the next block's go. A run ends at a hidden
// word that's about to be added, which is nil for now.
inline fn copy_block(edit memory: [Word], live: LiveMap, block: Int, lift: Size) -> Int {
  spec low = 64 * block - live.skew
  spec first_copy = live.position(low) + lift
  spec is_down = goes_down(live, low, low + 64, lift)
  spec is_safe = grows_only_live(live) and (is_down or is_below(live, low, low + 64, first_copy))

  claim if is_safe {
    has_copied(memory, old memory, live, low, low + 64, lift, false)
      and is_same_below(memory, old memory, first_copy)
      and result == first_copy + live.marks().room(low, low + 64)
  }

  claim if is_safe and is_down { is_same_from(memory, old memory, low + 64) }

  (bits, growth) = (live.blocks[block].live, live.growth_in(block))
  var firsts = bits & (~(bits <<% 1) | (growth <<% 1)), lasts = (bits & ~(bits >> 1)) | growth
  var to: Int = live.blocks[block].target + lift
  spec var done = 0
  proof block_has_bits(live, block)
  while firsts != 0 {
    invariant if is_safe { are_runs_from(done, bits, growth, firsts, lasts) }
    invariant if is_safe { to == first_copy + live.marks().room(low, low + done) }
    invariant if is_safe {
      has_copied(memory, old memory, live, low, low + done, lift, false)
    }

    invariant if is_safe { is_same_below(memory, old memory, first_copy) }
    invariant if is_safe and is_down { is_same_from(memory, old memory, low + done) }

    (first, last) = (masks.first_set_bit(firsts), masks.first_set_bit(lasts))
    proof if is_safe {
      next_run(done, bits, growth, firsts, lasts)
      run_positions(live, block, low + done, low + first, low + last)
    }

    copy_run(edit memory, live.block_start(block) + first, to, last + 1 - first)
    to += last + 1 - first
    if ((growth >> last) & 1) != 0 {
      memory[to] = word.nil
      to += 1
    }

    (firsts, lasts) = (masks.clear_first_set_bit(firsts), masks.clear_first_set_bit(lasts))
    spec done = min(last + 1, 64)
  }

  proof if is_safe {
    next_run(done, bits, growth, firsts, lasts)
    gap_takes_no_room(live, low + done, low + 64)
  }

  to
}

// This may overwrite some words after the copy, but none that has yet to move.
inline fn copy_run(edit memory: [Word], from: Int, to: Int, words: Int) {
  claim every at in to..to + words { peek(memory, at) == peek(old memory, from + at - to) }
  claim is_same_below(memory, old memory, to)
  claim if to <= from and words > 0 { is_same_from(memory, old memory, from + words) }

  is_clear = to > from or to + short_run <= from
  if words <= short_run and is_clear and max(from, to) + short_run <= memory.size {
    memory.copy_items(from, to, short_run)
  } else {
    memory.copy_items(from, to, words)
  }
}

// Headers and hidden words look like integers, so this needn't know where each object starts.
inline fn update_fields(edit copies: [Word], live: LiveMap) {
  claim every at in 0..copies.size { copies[at] == live.forwarded((old copies)[at]) }

  var at = 0
  while at + 64 <= copies.size {
    invariant every k in 0..copies.size {
      copies[k] == if k < at { live.forwarded((old copies)[k]) } else { (old copies)[k] }
    }

    update_64_fields(edit copies[at..at + 64], live)
    at += 64
  }

  live.relocate_all(edit copies[at..])
}

inline fn update_64_fields(edit words: [Word], live: LiveMap) {
  require words.size == 64
  claim every k in 0..64 { words[k] == live.forwarded((old words)[k]) }

  var lanes: u64 = 0
  for row in 0..64 by row_words {
    invariant every k in 0..64 {
      has_bit(lanes, k) == (k < row and word.points_below(words[k], live.condemned_end))
    }

    lanes |= word.lanes_pointing_below(words[row..row + row_words], live.condemned_end) <<% row
  }

  while lanes != 0 {
    invariant every k in 0..64 {
      if has_bit(lanes, k) {
        words[k] == (old words)[k] and word.points_below(words[k], live.condemned_end)
      } else {
        words[k] == live.forwarded((old words)[k])
      }
    }

    edit field = words[masks.first_set_bit(lanes)]
    field = word.moved_to(field, live.new_address(word.to_address(field)))
    lanes = masks.clear_first_set_bit(lanes)
  }
}

fn Evacuation.add_hidden_word(self, edit memory: [Word], from: Address, to: Address) {
  memory[to] = header.after_move(memory[to])
  last = to + header.object_words(memory[to]) - 1
  memory[last] = identity.at(@young_area, @old_area, from)
}
