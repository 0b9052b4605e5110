// Why marking finds all that the roots and the tables lead to.

part of moving_heap

// What holds from the end of marking until the survivors move. A dead object's header may be lost.
spec fn Heap.is_marked(self, scope: Scope) -> Bool {
  live = @marker.live
  @has_sound_areas()
    and identical(live.layout, @layout)
    and live.condemned_end == (if scope is :full { @old_area.top } else { @young_area.top })
    and live.has_whole_objects()
    and (every at: Int {
      if live.keeps(at) {
        @layout.has_header_in(@memory, at)
          and @remembers_fields_of(at)
          and every field in at + 1..@layout.fields_end(at) {
            live.keeps_value(peek(@memory, field))
          }
      }
    })
    and @remembers_only_old_fields()
    and @has_sound_roots()
    and (every value in @roots { live.keeps_value(value) })
    and (every value in @new_fields { live.keeps_value(value) })
    and @tables.is_valid()
    and @tables.is_in(@layout)
    and @tables.is_due_for(scope)
    and @tables.is_marked(live)
    and @table_objects.is_swept(scope, live)
    and @has_spent_its_identities()
}

// Whether nothing has changed but the marks, the list of due tables, and the dead objects and
// their tables.
spec fn Heap.has_only_marked(self, before: Heap) -> Bool {
  identical(self, Heap {
    ..before,
    marker: @marker,
    tables: @tables,
    table_objects: @table_objects,
    memory: @memory,
  })
    and @table_objects.has_kept_survivors(before.table_objects, @marker.live)
    and @tables.has_tables_of(before.tables)
    and every at: Int {
      if @marker.live.keeps(at) {
        every inner in at..@layout.end(at) { peek(@memory, inner) == peek(before.memory, inner) }
      }
    }
}

// Whether the marker has all that a collection starts from, apart from the tables.
spec fn Heap.has_kept_starts(self, scope: Scope, marker: Marker) -> Bool {
  (every value in @new_fields { marker.is_kept(value) })
    and if scope is :full {
      every value in @roots { marker.is_kept(value) }
    } else {
      (every at in @remembered_fields.places { marker.is_kept(peek(@memory, at)) })
        and every at in @remembered_roots.places { marker.is_kept(peek(@roots, at)) }
    }
}

spec fn Heap.is_marking(self, scope: Scope, marker: Marker, memory: [Word]) -> Bool {
  marker.is_sound(memory)
    and identical(marker.live.layout, @layout)
    and marker.original == @memory
    and marker.live.skew == @marker.live.skew
    and marker.live.condemned_end == if scope is :full { @old_area.top } else { @young_area.top }
}

proof fn marking_finds_all(heap: Heap, before: Heap, scope: Scope) {
  require before.is_valid(),
    before.is_marking(scope, heap.marker, heap.memory),
    heap.marker.is_idle()
  require identical(heap, Heap {
    ..before,
    marker: heap.marker,
    tables: heap.tables,
    table_objects: heap.table_objects,
    memory: heap.memory,
  })

  require heap.tables.has_tables_of(before.tables),
    heap.tables.is_valid(),
    heap.tables.is_due_for(scope)
  require heap.tables.is_marked(heap.marker.live), before.has_kept_starts(scope, heap.marker)
  require heap.table_objects.is_swept(scope, heap.marker.live)
  require heap.table_objects.has_kept_survivors(before.table_objects, heap.marker.live)
  claim heap.has_only_marked(before) and heap.is_marked(scope)

  prove heap.has_only_marked(before)
  prove every at: Int {
    if heap.marker.live.keeps(at) {
      heap.layout.has_header_in(heap.memory, at)
        and heap.remembers_fields_of(at)
        and every field in at + 1..heap.layout.fields_end(at) {
          heap.marker.live.keeps_value(peek(heap.memory, field))
        }
    }
  } by {
    prove before.layout.has_header_in(before.memory, at) and before.remembers_fields_of(at)
    prove every inner in at..heap.layout.end(at) {
      peek(heap.memory, inner) == peek(before.memory, inner)
    }

    prove every field in at + 1..heap.layout.fields_end(at) {
      heap.layout.is_value(peek(before.memory, field))
    }

    prove every field in at + 1..heap.layout.fields_end(at) {
      heap.marker.is_kept(peek(before.memory, field))
    } by {
      cases at < heap.marker.live.condemned_end
    }
  }
}
