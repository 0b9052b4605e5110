// Why every survivor comes through a move whole, with the identity that it had.

part of evacuation

pub spec fn Evacuation.is_ready(self, memory: [Word], live: LiveMap, moved_words: Int) -> Bool {
  @suits(live) and @has_placed(live) and moved_words == @room_needed(live) and every at: Int {
    if live.moves(at) { live.layout.has_header_in(memory, at) }
  }
}

// Whether the object that was at this address is at its new one, with its fields updated and its
// identity in its hidden word.
pub spec fn Evacuation.has_moved(
  self,
  memory: [Word],
  before: [Word],
  live: LiveMap,
  at: Int,
) -> Bool {
  (head, to, fields_end) = (live.layout.head(at), live.position(at), live.layout.fields_end(at))
  hidden = peek(memory, to + fields_end - at)
  peek(memory, to) == header.after_move(head)
    and (every field in at + 1..fields_end {
      peek(memory, to + field - at) == live.forwarded(peek(before, field))
    })
    and (if header.has_hidden_word(head) { hidden == peek(before, fields_end) })
    and if header.is_hashed_in_place(head) {
      hidden == identity.number_at(@young_area, @old_area, at)
    }
}

// Whether the survivors in `grown` have gained their hidden words, and all else is as it was
// copied.
spec fn Evacuation.has_grown(
  self,
  memory: [Word],
  copies: [Word],
  live: LiveMap,
  grown: [Address],
) -> Bool {
  is_same_below(memory, copies, @start) and every at: Int {
    if live.moves(at) {
      (head, to) = (live.layout.head(at), live.position(at))
      (every inner in to + 1..to + live.layout.end(at) - at {
        peek(memory, inner) == peek(copies, inner)
      })
        and if grown.has(at) {
          peek(memory, to) == header.after_move(head)
            and peek(memory, live.new_end(at) - 1) == identity.number_at(@young_area, @old_area, at)
        } else {
          peek(memory, to) == head
        }
    }
  }
}

proof fn areas_can_slide(mover: Evacuation, live: LiveMap) {
  require mover.suits(live), mover.has_placed(live)

  (young, old_area, middle) = (mover.young_area, mover.old_area, mover.start + mover.old_room(live))
  claim can_slide(live, young, mover.lift)
  claim if mover.scope is :full { can_slide(live, old_area, mover.lift) }
  claim if live.low(young) < live.high(young) { live.position(live.low(young)) == middle }
  claim if mover.scope is :full and live.low(old_area) < live.high(old_area) {
    live.position(live.low(old_area)) == mover.start
  }

  claim middle >= mover.start
  claim every at in 0..live.condemned_end {
    if live.marks().live.has(at) {
      young.start <= at < young.top
          and middle <= live.position(at) < mover.start + mover.room_needed(live)
        or mover.scope is :full
          and old_area.start <= at < old_area.top
          and mover.start <= live.position(at) < middle
    }
  }

  marks_are_in_areas(mover, live)
  marks.room_rises(live.marks(), live.low(young), live.high(young))
  marks.room_rises(live.marks(), live.low(old_area), live.high(old_area))
  if mover.start < old_area.start { old_area_goes_down(mover, live) }
}

// The old area starts lower by more than all that it grows.
proof fn old_area_goes_down(mover: Evacuation, live: LiveMap) {
  require mover.suits(live), mover.has_placed(live), mover.start < mover.old_area.start

  (low, high) = (live.low(mover.old_area), live.high(mover.old_area))
  claim goes_down(live, low, high, 0)
  claim every at in mover.old_area.start..high { live.position(at) < at }

  marks.count_across(live.marks().live, low, mover.old_area.start, false)
  prove every at in mover.old_area.start..high {
    live.position(at) + Int(live.marks().growth.has(at)) < at
  } by {
    marks.count_rises(live.marks().live, mover.old_area.start, at)
    marks.count_rises(live.marks().growth, at + 1, high)
  }
}

proof fn objects_are_copied(
  mover: Evacuation,
  memory: [Word],
  before: [Word],
  live: LiveMap,
  moved_words: Int,
) {
  require mover.is_ready(before, live, moved_words)
  require has_copied(memory, before, live, 0, live.condemned_end, 0, true)
  claim are_apart(live, mover.start, mover.start + moved_words)
  claim every at: Int {
    if live.moves(at) {
      every inner in at..live.layout.end(at) {
        peek(memory, live.position(at) + inner - at) == live.forwarded(peek(before, inner))
      }
    }
  }

  claim every at: Int {
    if live.moves(at) { peek(memory, live.position(at)) == live.layout.head(at) }
  }

  claim every value: Word {
    if word.is_int(value) { live.forwarded(value) == value }
  }

  survivors_are_apart(mover, live)
}

proof fn one_more_has_grown(
  mover: Evacuation,
  memory: [Word],
  before: [Word],
  copies: [Word],
  live: LiveMap,
  done: Int,
  moved_words: Int,
) {
  require 0 <= done < live.growing.size

  from = live.growing[done]
  (to, last) = (live.position(from), live.new_end(from) - 1)

  require are_apart(live, mover.start, mover.start + moved_words),
    live.moves(from),
    live.layout.will_grow(from)
  require mover.has_grown(before, copies, live, live.growing[..done])
  require peek(memory, to) == header.after_move(live.layout.head(from))
  require peek(memory, last) == identity.number_at(mover.young_area, mover.old_area, from)
  require every at: Int {
    if at != to and at != last { peek(memory, at) == peek(before, at) }
  }

  claim mover.has_grown(memory, copies, live, live.growing[..done + 1])
}
