// The moving phase of a collection, which copies the survivors in the order in which they lie.
//
// A full collection slides the old area down over its own garbage, so it needs no second area to
// copy into. The young survivors go after the old ones.

import masks
import ./area { Area }
import ./header
import ./identity
import ./live_map { LiveMap }
import ./word { Address, Word }

pub type Scope = young | full

// The room that's reserved for the copies runs from start up to limit.
pub type Evacuation {
  pub readonly scope: Scope,
  // The areas as they were before the collection, which is what hashes are worked out from.
  young_area: Area,
  old_area: Area,
  pub readonly start: Address,
  pub readonly limit: Address,
}

// Plans to move the young area's objects to the top of the old area.
pub fn Evacuation.of_young(young_area: Area, old_area: Area) -> Evacuation {
  require young_area.top <= old_area.start
  claim result.limit - result.start == room_for(young_area)
  claim result.is_clear_of(young_area) and result.is_clear_of(old_area)

  start = old_area.top
  limit = start + young_area.words_after_move()
  Evacuation { scope: :young, young_area, old_area, start, limit }
}

// Plans to move the objects of both areas to a new old area, at or above floor.
pub fn Evacuation.of_both(young_area: Area, old_area: Area, floor: Address) -> Evacuation {
  require young_area.top <= floor <= old_area.start
  claim result.limit - result.start == room_for(young_area) + room_for(old_area)
  claim result.is_clear_of(young_area)
  claim result.is_clear_of(old_area) or result.start + old_area.pending_growth < old_area.start

  start = old_area.next_start(floor)
  limit = start + young_area.words_after_move() + old_area.words_after_move()
  Evacuation { scope: :full, young_area, old_area, start, limit }
}

spec fn room_for(area: Area) -> Int { area.top - area.start + area.pending_growth }

spec fn Evacuation.is_clear_of(self, area: Area) -> Bool {
  @limit <= area.start or area.top <= @start
}

pub fn Evacuation.reserved_words(self) -> Size { @limit - @start }

// Moves the survivors and updates their fields. It returns how many words they now take.
pub fn Evacuation.move_survivors(self, edit memory: [Word], edit live: LiveMap) -> Size {
  claim result <= @limit - @start

  // In a young collection, the map has no blocks for the old area.
  blocks = live.blocks.size
  first_old = min(live.block_of(@old_area.start), blocks)
  young_blocks = live.block_of(@young_area.top - 1) + 1
  end = live.place(0, young_blocks, live.place(first_old, blocks, @start))
  if end > @limit { panic("a collection needed more room than it reserved") }

  slide(edit memory, live, first_old, blocks)
  slide(edit memory, live, 0, young_blocks)
  for from in live.growing { @add_hidden_word(edit memory, from, live.new_address(from)) }
  end - @start
}

// Headers and hidden words look like integers, so this needn't know where each object starts.
simd fn slide(edit memory: [Word], live: LiveMap, first: Int, end: Int) {
  for block in first..end {
    var bits = live.blocks[block].live, to = live.blocks[block].target
    (from, growth) = (live.block_start(block), live.growth_in(block))
    while bits != 0 {
      bit = masks.first_set_bit(bits)
      memory[to] = live.relocated(memory[from + bit])
      to += 1 + Int((growth >> bit) & 1)
      bits = masks.clear_first_set_bit(bits)
    }
  }
}

fn Evacuation.add_hidden_word(self, edit memory: [Word], from: Address, to: Address) {
  memory[to] = header.after_move(memory[to])
  last = to + header.object_words(memory[to]) - 1
  memory[last] = identity.at(@young_area, @old_area, from)
}
