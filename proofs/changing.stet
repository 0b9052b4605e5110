// Why making an object, writing a field or asking for a hash leaves a valid heap.

part of moving_heap

// Whether there's a new object at the top of an area, and nothing else that matters has changed.
spec fn Heap.has_placed(self, address: Int, head: Word, before: Heap) -> Bool {
  end = address + header.object_words(head)
  identical(self, Heap {
    ..before,
    memory: @memory,
    layout: @layout,
    young_area: @young_area,
    old_area: @old_area,
    young_limit: @young_limit,
  })
    and identical(@layout, before.layout.with_head(address, head))
    and header.is_unhashed(head)
    and @young_limit <= @young_end
    and (@young_area.extends(before.young_area, address, end)
        and @old_area == before.old_area
        and end <= @young_end
      or @old_area.extends(before.old_area, address, end) and @young_area == before.young_area)
    and peek(@memory, address) == head
    and (every field in address + 1..end {
      value = peek(@memory, field)
      before.layout.is_value(value)
        and not word.is_remembered(value)
        and (address < @young_end or value == word.nil)
    })
    and every at: Int {
      if at < address or address < @young_end <= at { peek(@memory, at) == peek(before.memory, at) }
    }
}

// Whether the objects that there were, the roots and the tables are untouched.
spec fn Heap.has_only_added(self, before: Heap) -> Bool {
  identical(
    (@marker, @tables, @table_objects, @roots, @collections),
    (before.marker, before.tables, before.table_objects, before.roots, before.collections),
  )
    and every at: Int {
      if before.layout.has(at) {
        @layout.has(at)
          and @layout.head(at) == before.layout.head(at)
          and @identity_at(at) == before.identity_at(at)
          and every inner in at..before.layout.end(at) {
            peek(@memory, inner) == peek(before.memory, inner)
          }
      }
    }
}

proof fn placing_keeps_all(heap: Heap, before: Heap, address: Int) {
  require before.is_valid(), heap.has_placed(address, peek(heap.memory, address), before)
  claim heap.is_valid() and heap.has_only_added(before) and heap.has_kept_all(before)
  claim heap.layout.has(address) and not before.layout.has(address)

  prove heap.layout.has(address) and not before.layout.has(address)
  prove every at: Int { heap.layout.will_grow(at) == before.layout.will_grow(at) }

  layout.counts_agree(heap.layout, before.layout, before.young_area.start, before.young_area.top)
  layout.counts_agree(heap.layout, before.layout, before.old_area.start, before.old_area.top)
  layout.count_of_none(
    heap.layout, heap.young_area.start, before.young_area.top, heap.young_area.top,
  )
  layout.count_of_none(heap.layout, heap.old_area.start, before.old_area.top, heap.old_area.top)
  prove heap.has_sound_areas()
  prove heap.has_only_added(before)
  prove heap.layout.describes(heap.memory)
  prove every at: Int {
    if heap.layout.has(at) { heap.remembers_fields_of(at) }
  } by {
    if at != address { prove before.remembers_fields_of(at) }
  }

  keeps_itself(before)
  adding_keeps_all(heap, before, before)
}

proof fn keeps_itself(heap: Heap) {
  require heap.is_valid()
  claim heap.has_kept_all(heap)
}

proof fn adding_keeps_all(heap: Heap, middle: Heap, before: Heap) {
  require middle.has_kept_all(before), heap.has_only_added(middle)
  claim heap.has_kept_all(before)

  prove every at: Int {
    if heap.has_survived(at, before) {
      to = heap.new_address(at, before)
      every field in at + 1..before.layout.fields_end(at) {
        peek(heap.memory, to + field - at) == peek(middle.memory, to + field - at)
      }
    }
  }
}

// What a heap has to keep doesn't depend on the fields of an object that's yet to be made.
proof fn new_fields_change_nothing_kept(heap: Heap, waiting: Heap, before: Heap) {
  require identical(waiting, Heap { ..before, new_fields: waiting.new_fields })
  require heap.has_kept_all(waiting)
  claim heap.has_kept_all(before)
}

// Whether one field has been written, through the write barrier.
spec fn Heap.has_stored(self, field: Int, before: Heap) -> Bool {
  value = peek(@memory, field)
  identical(self, Heap { ..before, memory: @memory, remembered_fields: @remembered_fields })
    and @layout.is_value(value)
    and (every at: Int { at == field or peek(@memory, at) == peek(before.memory, at) })
    and (every at in before.remembered_fields.places { @remembered_fields.places.has(at) })
    and (every at in @remembered_fields.places {
      before.remembered_fields.places.has(at) or at == field and at >= @young_end
    })
    and if word.is_remembered(value)
        or field >= @young_end and word.points_below(value, @young_end) {
          @remembered_fields.places.has(field)
        }
}

spec fn Heap.has_identities_of(self, before: Heap) -> Bool {
  every at: Int {
    if before.layout.has(at) { @identity_at(at) == before.identity_at(at) }
  }
}

proof fn storing_keeps_valid(heap: Heap, before: Heap, field: Int) {
  require before.is_valid(), before.layout.is_field(field), heap.has_stored(field, before)
  claim heap.is_valid() and heap.has_identities_of(before)

  prove every at: Int {
    if heap.layout.has(at) {
      at != field
        and if header.has_hidden_word(heap.layout.head(at)) { heap.layout.fields_end(at) != field }
    }
  }

  prove heap.layout.describes(heap.memory)
}

proof fn hashing_keeps_valid(heap: Heap, before: Heap, address: Int) {
  (head, given) =
    (before.layout.head(address), identity.number_at(before.young_area, before.old_area, address))

  require before.is_valid(), before.layout.has(address), header.is_unhashed(head)
  require identical(heap, Heap {
    ..before,
    memory: heap.memory,
    layout: heap.layout,
    young_area: heap.young_area,
    old_area: heap.old_area,
    identities: heap.identities,
  })

  require identical(heap.layout, before.layout.with_head(address, header.after_hashing(head)))
  require every at: Int {
    peek(heap.memory, at)
      == if at == address { header.after_hashing(head) } else { peek(before.memory, at) }
  }

  require heap.young_area.has_counted(before.young_area, address < before.young_end)
  require heap.old_area.has_counted(before.old_area, address >= before.young_end)
  require heap.identities == before.identities + [u64.of(given) else 0]

  claim if u64.of(given) is some(new) {
    heap.is_valid()
      and heap.has_only_hashed(address, before)
      and every earlier in before.identities { identity.hash(earlier) != identity.hash(new) }
  }

  layout.count_gains_one(
    heap.layout, before.layout, heap.young_area.start, heap.young_area.top, address,
  )
  layout.count_gains_one(
    heap.layout, before.layout, heap.old_area.start, heap.old_area.top, address,
  )
  prove every at: Int {
    heap.layout.has(at) == before.layout.has(at)
      and heap.layout.fields_end(at) == before.layout.fields_end(at)
      and heap.layout.end(at) == before.layout.end(at)
  }

  prove heap.has_sound_areas()
  prove heap.layout.describes(heap.memory)
  prove every at: Int {
    if heap.layout.has(at) { heap.remembers_fields_of(at) }
  }

  if u64.of(given) is some(new) {
    prove every earlier in before.identities { identity.hash(earlier) != identity.hash(new) } by {
      identity.hashes_differ(earlier, new)
    }
  }
}
