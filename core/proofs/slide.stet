// Why sliding an area never overwrites a word that has yet to move.

part of evacuation

// An area can slide if each copy ends no higher than its original, or if they're all above it.
spec fn can_slide(live: LiveMap, area: Area, lift: Int) -> Bool {
  (low, high) = (live.low(area), live.high(area))
  grows_only_live(live)
    and live.is_placed(area, live.position(low))
    and (goes_down(live, low, high, lift) or is_below(live, low, high, live.position(low) + lift))
}

spec fn grows_only_live(live: LiveMap) -> Bool {
  every at: Int {
    if live.marks().growth.has(at) { live.marks().live.has(at) }
  }
}

spec fn goes_down(live: LiveMap, from: Int, to: Int, lift: Int) -> Bool {
  every at in from..to {
    if live.marks().live.has(at) {
      live.position(at) + lift + Int(live.marks().growth.has(at)) <= at
    }
  }
}

spec fn is_below(live: LiveMap, from: Int, to: Int, end: Int) -> Bool {
  every at in from..to {
    if live.marks().live.has(at) { at < end }
  }
}

// Whether the live words in a range have been copied, and then perhaps updated.
spec fn has_copied(
  memory: [Word],
  before: [Word],
  live: LiveMap,
  from: Int,
  to: Int,
  lift: Int,
  is_updated: Bool,
) -> Bool {
  every at in from..to {
    if live.marks().live.has(at) {
      peek(memory, live.position(at) + lift)
        == if is_updated { live.forwarded(peek(before, at)) } else { peek(before, at) }
    }
  }
}

// The blocks below `copied` have been copied, and those below `updated` updated too.
spec fn has_slid(
  memory: [Word],
  before: [Word],
  live: LiveMap,
  area: Area,
  lift: Int,
  updated: Int,
  copied: Int,
) -> Bool {
  (low, high) = (live.low(area), live.high(area))
  (updated_end, copied_end) = (64 * updated - live.skew, 64 * copied - live.skew)
  has_copied(memory, before, live, low, updated_end, lift, true)
    and has_copied(memory, before, live, updated_end, copied_end, lift, false)
    and is_same_below(memory, before, live.position(low) + lift)
    and every at in copied_end..high {
      if live.marks().live.has(at) { peek(memory, at) == peek(before, at) }
    }
}

pub spec fn is_same_below(memory: [Word], before: [Word], end: Int) -> Bool {
  every at in 0..end { peek(memory, at) == peek(before, at) }
}

spec fn is_same_from(memory: [Word], before: [Word], start: Int) -> Bool {
  every at in start..memory.size { peek(memory, at) == peek(before, at) }
}

spec fn starts_run(bits: u64, growth: u64, k: Int) -> Bool {
  has_bit(bits, k) and (not has_bit(bits, k - 1) or has_bit(growth, k - 1))
}

spec fn ends_run(bits: u64, growth: u64, k: Int) -> Bool {
  has_bit(bits, k) and not has_bit(bits, k + 1) or has_bit(growth, k)
}

// Whether the masks have the first and the last bit of each run from `done` on, and no run is cut
// there.
spec fn are_runs_from(done: Int, bits: u64, growth: u64, firsts: u64, lasts: u64) -> Bool {
  (every k in 0..64 {
    if has_bit(growth, k) { has_bit(bits, k) }
  })
    and (every k in 0..64 {
      has_bit(firsts, k) == (k >= done and starts_run(bits, growth, k))
    })
    and (every k in 0..64 {
      has_bit(lasts, k) == (k >= done and ends_run(bits, growth, k))
    })
    and (done == 0 or ends_run(bits, growth, done - 1))
}

proof fn next_run(done: Int, bits: u64, growth: u64, firsts: u64, lasts: u64) {
  require 0 <= done <= 64, are_runs_from(done, bits, growth, firsts, lasts)

  (first, last) = (masks.first_set_bit(firsts), masks.first_set_bit(lasts))
  claim every k in done..first { not has_bit(bits, k) }
  claim if firsts != 0 { done <= first <= last < 64 }
  claim if firsts != 0 {
    every k in first..last + 1 { has_bit(bits, k) }
  }

  claim every k in first..last { not has_bit(growth, k) }
  claim if firsts != 0 {
    are_runs_from(
      last + 1,
      bits,
      growth,
      masks.clear_first_set_bit(firsts),
      masks.clear_first_set_bit(lasts),
    )
  }

  prove every k in first..last { not ends_run(bits, growth, k) } by { prove not has_bit(lasts, k) }
  if firsts != 0 {
    prove every k in first..last + 1 { has_bit(bits, k) }
  }
}

proof fn block_has_bits(live: LiveMap, block: Int) {
  require 0 <= block < live.blocks.size

  (low, bits, growth) = (64 * block - live.skew, live.blocks[block].live, live.growth_in(block))
  claim every at in low..low + 64 { live.marks().live.has(at) == has_bit(bits, at - low) }
  claim every at in low..low + 64 { live.marks().growth.has(at) == has_bit(growth, at - low) }
  claim if grows_only_live(live) {
    every k in 0..64 {
      if has_bit(growth, k) { has_bit(bits, k) }
    }
  }

  claim live.position(low) == live.blocks[block].target
}

proof fn gap_takes_no_room(live: LiveMap, from: Int, to: Int) {
  require grows_only_live(live), -64 <= from <= to < 1 << 60
  require every at in from..to { not live.marks().live.has(at) }
  claim live.marks().room(from, to) == 0
}

// After a gap that starts at `done`, a run's words go side by side, above all the earlier copies.
proof fn run_positions(live: LiveMap, block: Int, done: Int, first: Int, last: Int) {
  low = 64 * block - live.skew
  to = live.position(low) + live.marks().room(low, done)

  require grows_only_live(live),
    0 <= block < live.blocks.size,
    low <= done <= first <= last < low + 64
  require every at in done..first { not live.marks().live.has(at) }
  require every at in first..last + 1 { live.marks().live.has(at) }
  require every at in first..last { not live.marks().growth.has(at) }

  claim every at in first..last + 1 { live.position(at) == to + at - first }
  claim every at in low..done {
    if live.marks().live.has(at) { live.position(low) <= live.position(at) < to }
  }

  claim to >= live.position(low)
  claim live.marks().room(done, last + 1) == last + 1 - first + Int(live.marks().growth.has(last))

  prove every at in low..low + 64 {
    live.position(at) == live.position(low) + live.marks().room(low, at)
  }

  marks.room_rises(live.marks(), low, done)
}

// The start of a block divides the copies as it does the originals.
proof fn copies_keep_order(live: LiveMap, area: Area, block: Int) {
  (low, high, cut) = (live.low(area), live.high(area), 64 * block - live.skew)
  copy_cut = live.position(low) + live.marks().room(low, cut)

  require live.is_placed(area, live.position(low)), low <= cut <= high

  claim every at in low..high {
    if live.marks().live.has(at) { (live.position(at) < copy_cut) == (at < cut) }
  }

  claim copy_cut >= live.position(low)
  claim if cut < high {
    live.position(cut) == copy_cut and (live.blocks.get(block)?.target else 0) == copy_cut
  }

  marks.room_rises(live.marks(), low, cut)
}
