// Why the survivors fit in the reserved room, each in a place of its own.

part of evacuation

// Whether this plan was made for these marks.
pub spec fn Evacuation.suits(self, live: LiveMap) -> Bool {
  (low, high) = (live.low(@old_area), live.high(@old_area))
  (words, growing) = (live.marks().live.count(low, high), live.marks().growth.count(low, high))
  live.has_whole_objects()
    and live.layout.is_tidy()
    and live.layout.is_inside(@young_area, @old_area)
    and live.high(@young_area) <= live.low(@old_area)
    and live.condemned_end == (if @scope is :full { @old_area.top } else { @young_area.top })
    and if @start < @old_area.start {
      @start + growing < @old_area.start
    } else {
      @start == @old_area.top or @start + words > @old_area.top
    }
}

spec fn room_in(live: LiveMap, area: Area) -> Int {
  live.marks().room(live.low(area), live.high(area))
}

spec fn Evacuation.old_room(self, live: LiveMap) -> Int {
  if @scope is :full { room_in(live, @old_area) } else { 0 }
}

// The words that the survivors will take.
pub spec fn Evacuation.room_needed(self, live: LiveMap) -> Int {
  @old_room(live) + room_in(live, @young_area)
}

pub spec fn Evacuation.has_placed(self, live: LiveMap) -> Bool {
  live.is_placed(@young_area, @start + @old_room(live))
    and if @scope is :full { live.is_placed(@old_area, @start) }
}

// Whether every survivor has a place of its own between these addresses.
pub spec fn are_apart(live: LiveMap, start: Int, end: Int) -> Bool {
  (every at: Int {
    if live.moves(at) { start <= live.position(at) and live.new_end(at) <= end }
  })
    and every at: Int {
      every other: Int {
        if live.moves(at) and live.moves(other) and at != other {
          live.new_end(at) <= live.position(other) or live.new_end(other) <= live.position(at)
        }
      }
    }
}

// If the areas' counts of their hashed objects are right, the reserved room is always enough.
pub proof fn room_is_enough(mover: Evacuation, live: LiveMap) {
  require mover.suits(live)
  require live.layout.is_counted_by(mover.young_area), live.layout.is_counted_by(mover.old_area)
  claim mover.room_needed(live) <= mover.limit - mover.start

  // Each area's survivors fit in its own share.
  marks_are_in_areas(mover, live)
  area_needs_no_more(live, mover.young_area)
  area_needs_no_more(live, mover.old_area)  // This matters only in a full collection.
}

proof fn marks_are_in_areas(mover: Evacuation, live: LiveMap) {
  require mover.suits(live)
  claim grows_only_live(live)
  claim every at: Int {
    if live.marks().live.has(at) {
      mover.young_area.start <= at < mover.young_area.top
        or mover.scope is :full and mover.old_area.start <= at < mover.old_area.top
    }
  }

  claim is_alone(live, mover.young_area) and is_alone(live, mover.old_area)
}

// Whether nothing outside an area is marked in its blocks, and no object lies across its start.
spec fn is_alone(live: LiveMap, area: Area) -> Bool {
  (every at in live.low(area)..live.high(area) {
    if live.marks().live.has(at) { area.start <= at < area.top }
  })
    and every at: Int {
      if live.layout.has(at) and at < area.start { live.layout.end(at) <= area.start }
    }
}

proof fn area_needs_no_more(live: LiveMap, area: Area) {
  require live.has_whole_objects(),
    live.layout.is_tidy(),
    grows_only_live(live),
    is_alone(live, area)
  require live.layout.is_counted_by(area)
  claim room_in(live, area) <= room_for(area)

  gap_takes_no_room(live, live.low(area), area.start)
  gap_takes_no_room(live, area.top, live.high(area))
  marks.count_rises(live.marks().live, area.start, area.top)
  growth_is_counted(live, area, area.top)
}

// An object is counted at its first word, and its growth is marked at its last.
proof fn growth_is_counted(live: LiveMap, area: Area, end: Int) {
  require live.has_whole_objects(), live.layout.is_tidy(), is_alone(live, area)
  require area.start <= end <= area.top
  decreases end - area.start

  (marked, counted) =
    (live.marks().growth.count(area.start, end), live.layout.count_growing(area.start, end))
  claim marked <= counted
  claim every at in area.start..end {
    if live.layout.will_grow(at) and live.layout.end(at) > end { marked < counted }
  }

  if end > area.start { growth_is_counted(live, area, end - 1) }
}

pub proof fn survivors_are_apart(mover: Evacuation, live: LiveMap) {
  require mover.suits(live), mover.has_placed(live)
  claim are_apart(live, mover.start, mover.start + mover.room_needed(live))
  claim live.keeps_objects_whole()
  claim mover.room_needed(live) >= 0

  marks_are_in_areas(mover, live)
  marks.room_rises(live.marks(), live.low(mover.young_area), live.high(mover.young_area))

  // The young survivors go after the old ones, whose room is never negative.
  marks.room_rises(live.marks(), live.low(mover.old_area), live.high(mover.old_area))
  objects_keep_order(live, mover.young_area, mover.start + mover.old_room(live))
  if mover.scope is :full { objects_keep_order(live, mover.old_area, mover.start) }
}

proof fn objects_keep_order(live: LiveMap, area: Area, start: Int) {
  require live.has_whole_objects(), live.layout.is_tidy(), live.is_placed(area, start)
  require every at in area.start..area.top {
    if live.moves(at) { live.layout.end(at) <= area.top }
  }

  claim every at in area.start..area.top {
    if live.moves(at) {
      start <= live.position(at) and live.new_end(at) <= start + room_in(live, area)
    }
  } by {
    object_takes_its_room(live, at)
  }

  claim every at in area.start..area.top {
    if live.moves(at) {
      every inner in at..live.layout.end(at) {
        live.position(inner) == live.position(at) + inner - at
      }
    }
  } by {
    object_takes_its_room(live, at)
  }

  claim every at in area.start..area.top {
    if live.moves(at) {
      every later in at + 1..area.top {
        if live.moves(later) { live.new_end(at) <= live.position(later) }
      }
    }
  } by {
    object_takes_its_room(live, at)
  }
}

proof fn object_takes_its_room(live: LiveMap, at: Int) {
  require live.has_whole_objects(), live.moves(at)

  end = live.layout.end(at)
  claim live.marks().room(at, end) == live.new_end(at) - live.position(at)
  claim every inner in at..end { live.marks().room(at, inner) == inner - at }

  marks.count_across(live.marks().live, at, end, true)
  marks.count_across(live.marks().growth, at, end - 1, false)
}

// No survivor stays where it is, so none grows without moving.
pub proof fn survivors_change_address(mover: Evacuation, live: LiveMap) {
  require mover.suits(live), mover.has_placed(live)

  (area, low, high) = (mover.old_area, live.low(mover.old_area), live.high(mover.old_area))
  claim every at: Int {
    if live.moves(at) { live.position(at) != at }
  }

  survivors_are_apart(mover, live)
  if mover.start < area.start {
    old_area_goes_down(mover, live)
  } else if mover.start != area.top {
    marks.count_across(live.marks().live, area.top, high, false)
    prove every at in area.start..area.top { live.position(at) > at } by {
      marks.count_rises(live.marks().live, at, area.top)
      marks.count_rises(live.marks().growth, low, at)
    }
  }
}
