// The terms that the live map's claims are stated in.

part of live_map

pub spec fn LiveMap.marks(self) -> Marks {
  live = Bitmap { skew: @skew, words: @blocks.map(block => block.live) }
  Marks { live, growth: Bitmap { skew: @skew, words: @growth } }
}

// Whether these words have been marked, and nothing else has changed.
pub spec fn LiveMap.has_marked(self, address: Int, words: Int, before: LiveMap) -> Bool {
  identical(self, LiveMap { ..before, blocks: @blocks }) and every at: Int {
    @marks().live.has(at) == (before.marks().live.has(at) or address <= at < address + words)
  }
}

pub spec fn LiveMap.has_same_marks(self, before: LiveMap) -> Bool {
  identical(self, LiveMap { ..before, blocks: @blocks }) and @marks() == before.marks()
}

// Whether there's an object here that has been marked.
pub spec fn LiveMap.moves(self, at: Int) -> Bool { @layout.has(at) and @marks().live.has(at) }

// Whether there's an object here that has been marked, or that isn't being collected.
pub spec fn LiveMap.keeps(self, at: Int) -> Bool {
  @layout.has(at) and (at >= @condemned_end or @marks().live.has(at))
}

pub spec fn LiveMap.keeps_value(self, value: Word) -> Bool {
  word.is_int(value) or word.to_address(value) == 0 or @keeps(word.to_address(value))
}

// Whether only whole objects are marked, with growth for just those that were hashed in place.
pub spec fn LiveMap.has_whole_objects(self) -> Bool {
  (live, growth) = (@marks().live, @marks().growth)
  (every at: Int {
    if @layout.has(at) {
      every inner in at..@layout.end(at) {
        live.has(inner) == live.has(at)
          and growth.has(inner)
            == (live.has(at) and @layout.will_grow(at) and inner + 1 == @layout.end(at))
      }
    }
  })
    and (every inner: Int {
      if live.has(inner) or growth.has(inner) {
        any at: Int {
          @layout.has(at) and at < @condemned_end and at <= inner < @layout.end(at)
        }
      }
    })
    and (every at in @growing { @moves(at) and @layout.will_grow(at) })
    and every at: Int {
      if @moves(at) and @layout.will_grow(at) { @growing.has(at) }
    }
}

// An area's blocks cover the addresses from `low` up to `high`.
pub spec fn LiveMap.low(self, area: Area) -> Int { 64 * ((area.start + @skew) / 64) - @skew }

pub spec fn LiveMap.high(self, area: Area) -> Int { 64 * ((area.top + @skew + 63) / 64) - @skew }

// Where a word goes, by its block's target.
pub spec fn LiveMap.position(self, address: Int) -> Int {
  opaque
  block = (address + @skew).floor_div(64)
  (@blocks.get(block)?.target else 0) + @marks().room(64 * block - @skew, address)
}

// Whether an area's survivors go end to end from `start`, with room for their new hidden words.
pub spec fn LiveMap.is_placed(self, area: Area, start: Int) -> Bool {
  every at in @low(area)..@high(area) { @position(at) == start + @marks().room(@low(area), at) }
}

// Where a survivor's copy ends.
pub spec fn LiveMap.new_end(self, at: Int) -> Int {
  @position(at) + @layout.end(at) - at + Int(@layout.will_grow(at))
}

// Whether the words of each survivor stay side by side.
pub spec fn LiveMap.keeps_objects_whole(self) -> Bool {
  every at: Int {
    if @moves(at) {
      every inner in at..@layout.end(at) { @position(inner) == @position(at) + inner - at }
    }
  }
}

// Where a survivor will be, whether or not it moves.
pub spec fn LiveMap.destination(self, at: Int) -> Int {
  if at >= @condemned_end { at } else { @position(at) }
}

// Whether every survivor will have an address of its own, at or above floor.
pub spec fn LiveMap.is_one_to_one(self, floor: Int) -> Bool {
  (every at: Int {
    if @keeps(at) { max(floor, 1) <= @destination(at) < word.address_end }
  })
    and every at: Int {
      every other: Int {
        if @keeps(at) and @keeps(other) and at != other { @destination(at) != @destination(other) }
      }
    }
}

pub spec fn LiveMap.new_head(self, at: Int) -> Word {
  if at >= @condemned_end { @layout.head(at) } else { header.after_move(@layout.head(at)) }
}

// Whether a layout has just the survivors, at their new addresses.
pub spec fn LiveMap.is_new_layout(self, layout: Layout) -> Bool {
  @is_new_below(layout, word.address_end)
}

pub spec fn LiveMap.is_new_below(self, layout: Layout, end: Int) -> Bool {
  (every at: Int {
    if @keeps(at) and at < end {
      layout.has(@destination(at)) and layout.head(@destination(at)) == @new_head(at)
    }
  })
    and every to: Int {
      if layout.has(to) {
        any at: Int { @keeps(at) and at < end and @destination(at) == to }
      }
    }
}

// The layout that the survivors below `end` will have.
pub spec fn LiveMap.new_layout(self, end: Int) -> Layout {
  opaque

  decreases max(end, 0)

  if end <= 0 { return Layout {} }
  (rest, at) = (@new_layout(end - 1), end - 1)
  if @keeps(at) { rest.with_head(@destination(at), @new_head(at)) } else { rest }
}

pub proof fn new_layout_has_survivors(live: LiveMap, floor: Int, end: Int) {
  require live.is_one_to_one(floor), end <= word.address_end
  decreases max(end, 0)
  claim live.is_new_below(live.new_layout(end), end)

  if end > 0 { new_layout_has_survivors(live, floor, end - 1) }
}

// What a value becomes.
pub spec fn LiveMap.forwarded(self, value: Word) -> Word {
  opaque
  if not word.points_below(value, @condemned_end) { return value }
  to = @position(word.to_address(value))
  if 0 <= to < word.address_end { word.moved_to(value, to) } else { value }
}

// Whether updating a value again would leave it as it is.
pub spec fn LiveMap.is_final(self, value: Word) -> Bool {
  not word.is_remembered(value) and not word.points_below(value, @condemned_end)
}

// A reference follows its object, and any other value stays as it is.
pub proof fn forwarding_follows(live: LiveMap, floor: Int) {
  require live.is_one_to_one(floor)
  claim every value: Word {
    after = live.forwarded(value)
    (if not word.points_below(value, live.condemned_end) { after == value })
      and word.is_int(after) == word.is_int(value)
      and word.is_remembered(after) == word.is_remembered(value)
      and word.to_hint(after) == word.to_hint(value)
      and if not word.is_int(value) and live.keeps(word.to_address(value)) {
        word.to_address(after) == live.destination(word.to_address(value))
      }
  }
}

proof fn counts_in_block(live: LiveMap, block: Int, bit: Int) {
  require 0 <= bit <= 64

  first = 64 * block - live.skew
  claim live.marks().live.count(first, first + bit)
    == marks.ones_below(live.blocks.get(block)?.live else 0, bit)
  claim live.marks().growth.count(first, first + bit)
    == marks.ones_below(live.growth.get(block) else 0, bit)

  marks.count_in_block(live.marks().live, block, bit)
  marks.count_in_block(live.marks().growth, block, bit)
}

proof fn targets_place_words(live: LiveMap, area: Area, start: Int) {
  require every block in live.block_of(area.start)..live.blocks_below(area.top) {
    live.blocks.get(block)?.target
      == start + live.marks().room(live.low(area), 64 * block - live.skew)
  }

  claim live.is_placed(area, start)
}
