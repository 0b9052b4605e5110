// Why moving the survivors leaves a valid heap, which has kept all that was marked.

part of moving_heap

spec fn Heap.is_planned_by(self, mover: Evacuation) -> Bool {
  mover.young_area == @young_area
    and mover.old_area == @old_area
    and mover.start >= @young_end
    and mover.suits(@marker.live)
}

// Whether the heap has only taken memory, and given the survivors their places.
spec fn Heap.has_only_reserved(self, before: Heap) -> Bool {
  identical(self, Heap {
    ..before,
    marker: @marker,
    tables: @tables,
    table_objects: @table_objects,
    memory: @memory,
  })
    and @marker.live.has_same_marks(before.marker.live)
    and @tables.has_tables_of(before.tables)
    and @table_objects.has_kept_all(before.table_objects)
    and every at: Int { peek(@memory, at) == peek(before.memory, at) }
}

spec fn Heap.is_ready(self, mover: Evacuation, moved_words: Int) -> Bool {
  @is_marked(mover.scope)
    and @is_planned_by(mover)
    and mover.has_placed(@marker.live)
    and moved_words == mover.room_needed(@marker.live)
    and mover.start + moved_words <= mover.limit
    and @tables.has_room_for(mover.scope)
    and @table_objects.has_room_for(mover.scope)
}

// What a collection makes of a field or a root.
spec fn Heap.updated(self, value: Word) -> Word {
  @marker.live.forwarded(word.with_remembered(value, false))
}

// Whether the references that lie outside the collected objects have been updated, and no place is
// remembered.
spec fn Heap.has_relocated_roots(self, scope: Scope, before: Heap) -> Bool {
  @remembered_fields.places.is_empty()
    and @remembered_roots.places.is_empty()
    and @roots == before.roots.map(value => before.updated(value))
    and @new_fields == before.new_fields.map(value => before.updated(value))
    and before.has_drained(@memory, scope)
}

spec fn Heap.has_drained(self, memory: [Word], scope: Scope) -> Bool {
  every at: Size {
    was = peek(@memory, at)
    peek(memory, at)
      == if not @remembered_fields.places.has(at) {
        was
      } else if scope is :young {
        @updated(was)
      } else {
        word.with_remembered(was, false)
      }
  }
}

// Whether this memory has a survivor at its new address.
spec fn Heap.is_moved_in(self, memory: [Word], at: Int) -> Bool {
  (to, fields_end) = (@marker.live.destination(at), @layout.fields_end(at))
  (head, hidden) = (@marker.live.new_head(at), peek(memory, to + fields_end - at))
  peek(memory, to) == head
    and (every field in at + 1..fields_end {
      peek(memory, to + field - at) == @updated(peek(@memory, field))
    })
    and if header.has_hidden_word(head) { word.is_int(hidden) and @identity_at(at) == Int(hidden) }
}

// All that `evacuate` does.
spec fn Heap.is_evacuation_of(self, before: Heap, mover: Evacuation, moved_words: Int) -> Bool {
  live = before.marker.live
  identical(@marker, before.marker)
    and @young_end == before.young_end
    and @young_limit <= @young_end
    and @collections == before.collections + 1
    and @identities == before.identities
    and identical(@root_slots, before.root_slots)
    and @young_area.is_restart_of(before.young_area, before.young_area.start)
    and @young_area.top == @young_area.start
    and @old_area.top == mover.start + moved_words
    and (if mover.scope is :full {
      @old_area.is_restart_of(before.old_area, mover.start)
    } else {
      (@old_area.start, @old_area.pending_growth, @old_area.past_words)
        == (before.old_area.start, before.old_area.pending_growth, before.old_area.past_words)
    })
    and live.is_new_layout(@layout)
    and (every at: Int {
      if live.keeps(at) { before.is_moved_in(@memory, at) }
    })
    and @remembered_fields.places.is_empty()
    and @roots == before.roots.map(value => before.updated(value))
    and @new_fields == before.new_fields.map(value => before.updated(value))
    and @tables.is_valid()
    and @tables.young_end == @young_end
    and @table_objects.is_repaired(before.table_objects, live)
    and every slot: Int {
      table_set.are_repaired(@tables.entries(slot), before.tables.entries(slot), live)
    }
}

proof fn survivors_have_places(heap: Heap, mover: Evacuation, moved_words: Int) {
  require heap.is_ready(mover, moved_words)

  live = heap.marker.live
  claim evacuation.are_apart(live, mover.start, mover.start + moved_words)
  claim table_set.is_placed_for(live, mover.scope, heap.young_end)
  claim every at: Int {
    if live.moves(at) { live.position(at) != at }
  }

  claim every at: Int {
    if live.keeps(at) { live.moves(at) == (at < live.condemned_end) }
  }

  claim every at: Int {
    if live.keeps(at) and at >= live.condemned_end { heap.layout.end(at) <= mover.start }
  }

  evacuation.survivors_are_apart(mover, live)
  evacuation.survivors_change_address(mover, live)
}

// Only fields are remembered, so emptying the set leaves the headers and the hidden words alone.
proof fn draining_spares_headers(heap: Heap, scope: Scope, drained: [Word]) {
  require heap.is_marked(scope), heap.has_drained(drained, scope)
  claim every at: Int {
    if heap.marker.live.keeps(at) {
      fields_end = heap.layout.fields_end(at)
      peek(drained, at) == peek(heap.memory, at)
        and if header.has_hidden_word(heap.layout.head(at)) {
          peek(drained, fields_end) == peek(heap.memory, fields_end)
        }
    }
  } by {
    prove not heap.layout.is_field(at)
  }
}

proof fn survivor_is_moved(
  heap: Heap,
  mover: Evacuation,
  moved_words: Int,
  drained: [Word],
  memory: [Word],
  at: Int,
) {
  live = heap.marker.live

  require heap.is_ready(mover, moved_words), heap.has_drained(drained, mover.scope), live.keeps(at)
  require evacuation.is_same_below(memory, drained, mover.start)
  require if live.moves(at) { mover.has_moved(memory, drained, live, at) }

  claim heap.is_moved_in(memory, at)

  draining_spares_headers(heap, mover.scope, drained)
  prove heap.layout.has_header_in(heap.memory, at) and heap.remembers_fields_of(at)
  if at < live.condemned_end {
    prove every field in at + 1..heap.layout.fields_end(at) {
      peek(drained, field) == word.with_remembered(peek(heap.memory, field), false)
    }
  }
}

// An updated value leads to the same object, which is now old.
proof fn values_follow(heap: Heap, before: Heap, mover: Evacuation, moved_words: Int) {
  require before.is_ready(mover, moved_words), heap.is_evacuation_of(before, mover, moved_words)

  live = before.marker.live
  claim every was: Word {
    if live.keeps_value(was) {
      value = before.updated(was)
      heap.is_same_value(value, was, before)
        and heap.layout.is_value(value)
        and not word.is_remembered(value)
        and not word.points_below(value, heap.young_end)
    }
  }

  claim every was: Word {
    if live.keeps_value(was) {
      heap.is_same_value(live.forwarded(was), was, before)
        and heap.layout.is_value(live.forwarded(was))
    }
  }

  survivors_have_places(before, mover, moved_words)
  live_map.forwarding_follows(live, before.young_end)
}

proof fn areas_are_sound(heap: Heap, before: Heap, mover: Evacuation, moved_words: Int) {
  require before.is_ready(mover, moved_words), heap.is_evacuation_of(before, mover, moved_words)
  claim heap.has_sound_areas() and heap.has_spent_its_identities()

  survivors_have_places(before, mover, moved_words)
  evacuation.survivors_are_apart(mover, before.marker.live)
  prove heap.layout.is_tidy()
  prove heap.layout.is_inside(heap.young_area, heap.old_area)
  prove every at: Int {
    heap.layout.will_grow(at)
      == (mover.scope is :young and at >= heap.young_end and before.layout.will_grow(at))
  }

  layout.count_of_none(heap.layout, heap.old_area.start, mover.start, heap.old_area.top)
}

proof fn objects_are_sound(heap: Heap, before: Heap, mover: Evacuation, moved_words: Int) {
  require before.is_ready(mover, moved_words), heap.is_evacuation_of(before, mover, moved_words)

  live = before.marker.live
  claim heap.layout.describes(heap.memory)
  claim every to: Int {
    if heap.layout.has(to) { heap.remembers_fields_of(to) }
  }

  claim heap.has_kept_objects(before)

  survivors_have_places(before, mover, moved_words)
  values_follow(heap, before, mover, moved_words)
  prove every at: Int {
    if live.keeps(at) {
      to = live.destination(at)
      heap.layout.has_header_in(heap.memory, to)
        and heap.identity_at(to) == before.identity_at(at)
        and heap.remembers_fields_of(to)
        and every field in to + 1..heap.layout.fields_end(to) {
          heap.layout.is_value(peek(heap.memory, field))
        }
    }
  } by {
    to = live.destination(at)
    prove before.is_moved_in(heap.memory, at) and before.layout.has_header_in(before.memory, at)
    prove heap.layout.fields_end(to) - to == before.layout.fields_end(at) - at
    prove heap.identity_at(to) == before.identity_at(at)
    prove every field in to + 1..heap.layout.fields_end(to) {
      was = peek(before.memory, at + field - to)
      live.keeps_value(was) and peek(heap.memory, field) == before.updated(was)
    }
  }
}

proof fn roots_are_sound(heap: Heap, before: Heap, mover: Evacuation, moved_words: Int) {
  require before.is_ready(mover, moved_words), heap.is_evacuation_of(before, mover, moved_words)
  claim heap.has_sound_roots() and heap.has_kept_roots(before)

  values_follow(heap, before, mover, moved_words)
}

proof fn entries_follow(heap: Heap, before: Heap, mover: Evacuation, moved_words: Int) {
  require before.is_ready(mover, moved_words), heap.is_evacuation_of(before, mover, moved_words)

  live = before.marker.live
  claim every was: Entry {
    if live.keeps(was.key) and live.keeps_value(was.value) {
      entry = table_set.forwarded_entry(was, live)
      heap.is_same_entry(entry, was, before)
        and heap.layout.has(entry.key)
        and heap.layout.is_value(entry.value)
    }
  }

  values_follow(heap, before, mover, moved_words)
}

proof fn tables_are_sound(heap: Heap, before: Heap, mover: Evacuation, moved_words: Int) {
  require before.is_ready(mover, moved_words), heap.is_evacuation_of(before, mover, moved_words)
  claim heap.tables.is_in(heap.layout) and heap.has_kept_entries(before)

  entries_follow(heap, before, mover, moved_words)
}

proof fn evacuation_keeps_all(heap: Heap, before: Heap, mover: Evacuation, moved_words: Int) {
  require before.is_ready(mover, moved_words), heap.is_evacuation_of(before, mover, moved_words)
  claim heap.is_valid() and heap.has_kept_all(before)

  areas_are_sound(heap, before, mover, moved_words)
  objects_are_sound(heap, before, mover, moved_words)
  roots_are_sound(heap, before, mover, moved_words)
  tables_are_sound(heap, before, mover, moved_words)
  table_objects_are_sound(heap, before, mover, moved_words)
}

proof fn marking_changes_nothing_kept(heap: Heap, marked: Heap, before: Heap) {
  require before.is_valid(), marked.has_only_marked(before), heap.has_kept_all(marked)
  require identical(heap.marker, marked.marker), heap.collections != before.collections
  claim heap.has_kept_all(before)

  prove every at: Int {
    if heap.has_survived(at, before) { marked.identity_at(at) == before.identity_at(at) }
  } by {
    prove before.layout.has_header_in(before.memory, at)
  }

  prove heap.has_kept_objects(before)
  prove every slot: Int {
    marked.tables.entries(slot) == before.tables.entries(slot)
      and marked.tables.is_strong(slot) == before.tables.is_strong(slot)
  }
}
