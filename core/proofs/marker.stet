// Why marking finds all that can be reached.

part of marker

pub spec fn Marker.is_idle(self) -> Bool { @reached.is_empty() and @spans.is_empty() }

// Whether a value's object survives, or is in the queue to be marked.
pub spec fn Marker.is_kept(self, value: Word) -> Bool {
  not word.points_below(value, @live.condemned_end) or @is_reached(word.to_address(value))
}

spec fn Marker.is_reached(self, at: Address) -> Bool {
  @live.marks().live.has(at) or @reached.has(at)
}

// Whether a value is kept, or is waiting for this key.
pub spec fn Marker.is_kept_with(self, key: Int, value: Word) -> Bool {
  @is_kept(value) or any waiter in @waitlist.waiters { waiter.key == key and waiter.value == value }
}

// Whether a table has been woken, or is waiting for an owner that's being collected.
pub spec fn Marker.is_woken_with(self, owner: Int, slot: Int) -> Bool {
  @is_woken(slot) or any waiter in @waitlist.waiters {
    waiter.key == owner and word.is_int(waiter.value) and word.to_int(waiter.value) == slot
  }
}

spec fn Marker.is_woken(self, slot: Int) -> Bool {
  any woken in @woken { woken == slot }
}

// Whether this is a later point in the same collection.
pub spec fn Marker.follows_from(self, before: Marker) -> Bool {
  identical(@live.layout, before.live.layout)
    and @original == before.original
    and @live.condemned_end == before.live.condemned_end
    and @live.skew == before.live.skew
    and before.waitlist.waiters.is_prefix_of(@waitlist.waiters)
    and before.woken.is_prefix_of(@woken)
    and every at: Address {
      if before.is_reached(at) { @is_reached(at) }
    }
}

// What always holds between the marker's steps.
pub spec fn Marker.is_sound(self, memory: [Word]) -> Bool {
  @is_sound_but_for(memory, Span { start: 0, end: 0 })
}

// The fields in `open` have yet to be followed, though they aren't in `spans`.
spec fn Marker.is_sound_but_for(self, memory: [Word], open: Span) -> Bool {
  @live.layout.is_tidy()
    and @live.layout.describes(@original)
    and @live.has_whole_objects()
    and @changes_only_headers(memory)
    and @has_sound_waitlist()
    and (every at in @reached { @is_condemned(at) })
    and (every span in @spans { @has_only_values(span) })
    and @has_only_values(open)
    and @follows_every_field(open)
}

spec fn Marker.is_condemned(self, at: Int) -> Bool {
  @live.layout.has(at) and at < @live.condemned_end
}

spec fn Marker.changes_only_headers(self, memory: [Word]) -> Bool {
  every at: Int {
    if @is_condemned(at) and not @live.moves(at) {
      @waitlist.is_link(peek(memory, at), at, @waitlist.waiters.size, @live.layout)
    } else {
      peek(memory, at) == peek(@original, at)
    }
  }
}

spec fn Marker.has_sound_waitlist(self) -> Bool {
  @waitlist.is_valid(@live.layout) and every waiter in @waitlist.waiters {
    @is_condemned(waiter.key)
      and if word.is_int(waiter.value) {
        not @live.moves(waiter.key) or @is_woken(word.to_int(waiter.value))
      } else {
        @is_condemned(word.to_address(waiter.value))
          and if @live.moves(waiter.key) { @is_kept(waiter.value) }
      }
  }
}

spec fn Marker.has_only_values(self, span: Span) -> Bool {
  every field in span.start..span.end {
    not @live.layout.has(field) and @live.layout.is_value(peek(@original, field))
  }
}

spec fn Marker.follows_every_field(self, open: Span) -> Bool {
  every at: Int {
    if @live.moves(at) {
      every field in at + 1..@live.layout.fields_end(at) {
        @is_kept(peek(@original, field))
          or open.start <= field < open.end
          or any span in @spans { span.start <= field < span.end }
      }
    }
  }
}

spec fn Marker.has_visited(self, memory: [Word], address: Int, before: Marker) -> Bool {
  @is_sound(memory)
    and @follows_from(before)
    and @live.marks().live.has(address)
    and every at: Int {
      if before.live.marks().live.has(at) { @live.marks().live.has(at) }
    }
}

spec fn Marker.has_reached(self, values: [Word], before: Marker) -> Bool {
  @reaches_only(values, before) and every value in values { @is_kept(value) }
}

spec fn Marker.reaches_only(self, values: [Word], before: Marker) -> Bool {
  before.reached.is_prefix_of(@reached) and every at in @reached {
    before.reached.has(at) or any value in values {
      word.points_below(value, @live.condemned_end) and word.to_address(value) == at
    }
  }
}
