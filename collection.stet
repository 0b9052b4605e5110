// When to collect, and the three phases of a collection: mark, reserve, and then move.

part of moving_heap

// What a collection covers: `:young` for the young area, or `:full` for both.
pub type Scope = evacuation.Scope

// What one collection did.
pub data Report {
  scope: Scope,
  // The room that was set aside before anything moved, as if every object were going to survive.
  reserved_words: Int,
  // How much of that room the survivors took. The rest takes no memory from the system.
  moved_words: Int,
  // The objects that gained a hidden word.
  grown_objects: Int,
  // The table entries that it looked at, because their keys or their values were in its scope.
  visited_entries: Int,
  // The entries that were filed under a new address, because their keys moved.
  repaired_entries: Int,
  // The entries that were removed, because their weak keys died.
  dropped_entries: Int,
}

// Collects the young area, whose survivors become old. Old objects stay where they are, and what
// they refer to survives even if they're garbage.
pub fn Heap.collect_young(edit self) -> ignorable Report { @collect(:young) }

// Collects both areas. Every live object moves, and is old afterward.
pub fn Heap.collect_all(edit self) -> ignorable Report { @collect(:full) }

// Runs whichever collection is due, before making an object that the young area has no room for.
fn Heap.make_room(edit self, words: Int) {
  young_words = @young_end - @young_area.start
  starts_young = words <= young_words
  needed_words = @used_words() + words

  // Waiting for the heap to double keeps the cost of copying in proportion to what's allocated.
  has_doubled = needed_words > 2 * (@last_live_words + 2 * young_words)

  // Only a full collection can show that there's no room, and an allocation runs just one. So a
  // young one has to be sure to leave room, even if every young object survives and grows.
  growth = if starts_young { @young_area.pending_growth } else { 0 }
  if has_doubled or needed_words + growth > @max_words {
    @collect_all()
  } else if starts_young {
    @collect_young()
  }

  if @used_words() + words > @max_words {
    fail HeapFull { requested_words: words, live_words: @used_words(), max_words: @max_words }
  }
}

fn Heap.collect(edit self, scope: Scope) -> Report {
  @mark(scope)
  mover = @plan(scope)
  report = @evacuate(mover, @reserve(mover))
  if scope is :full { @last_live_words = report.moved_words }
  @update_young_limit()
  @collections += 1
  @last_report = report
  report
}

// Finds the survivors.
fn Heap.mark(edit self, scope: Scope) {
  spec was_valid = (old self).is_valid()

  claim if was_valid { @is_marked(scope) and @has_only_marked(old self) }

  @marker.reset(if scope is :full { @old_area.top } else { @young_area.top }, @memory, @layout)
  match scope {
    :young => {
      for position, at in @remembered_fields.places {
        invariant if was_valid { (old self).is_marking(scope, @marker, @memory) }
        invariant if was_valid {
          every earlier in @remembered_fields.places[..position] {
            @marker.is_kept(peek(old @memory, earlier))
          }
        }

        @remembered_fields.prefetch_after(@memory, position)
        @marker.keep(edit @memory, @memory[at])
      }

      spec with_fields = @marker
      for position, at in @remembered_roots.places {
        invariant if was_valid {
          @marker.is_sound(@memory) and @marker.follows_from(with_fields)
        }

        invariant if was_valid {
          every earlier in @remembered_roots.places[..position] {
            @marker.is_kept(peek(@roots, earlier))
          }
        }

        @marker.keep(edit @memory, @roots[at])
      }
    }
    :full => @marker.keep_all(edit @memory, @roots)
  }

  @marker.keep_all(edit @memory, @new_fields)
  prove if was_valid {
    (old self).is_marking(scope, @marker, @memory) and (old self).has_kept_starts(scope, @marker)
  }

  @tables.mark(scope, edit @marker, edit @memory)
  proof if was_valid { marking_finds_all(self, old self, scope) }
}

fn Heap.plan(self, scope: Scope) -> Evacuation {
  if scope is :young { return Evacuation.of_young(@young_area, @old_area) }
  Evacuation.of_both(@young_area, @old_area, @young_end, @marker.live.survivors_in(@old_area))
}

// Takes all the memory that moving needs, and returns how many words the survivors will take.
fn Heap.reserve(edit self, mover: Evacuation) -> Size {
  moved_words = mover.place_survivors(edit @marker.live)
  @memory.grow_to(mover.start + mover.lift + moved_words, word.nil)
  @tables.reserve(mover.scope)
  moved_words
}

// Moves the survivors into the room that was reserved.
fn Heap.evacuate(edit self, mover: Evacuation, moved_words: Size) -> Report {
  // So memory can't run out while the heap is half moved.
  claim never allocates

  // The remembered fields are about to move, and their places would then be wrong.
  if mover.scope is :full {
    @remembered_fields.clear(edit @memory)
    @remembered_roots.clear(edit @roots)
  }

  @relocate_roots(mover.scope)
  mover.move_survivors(edit @memory, @marker.live, moved_words)
  entries = @tables.repair(mover.scope, @marker.live)

  @young_area.restart_at(@young_area.start)
  if mover.scope is :full { @old_area.restart_at(mover.start) }
  @old_area.extend(moved_words)
  Report {
    scope: mover.scope,
    reserved_words: mover.reserved_words(),
    moved_words,
    grown_objects: @marker.live.growing.size,
    visited_entries: entries.visited,
    repaired_entries: entries.repaired,
    dropped_entries: entries.dropped,
  }
}

simd fn Heap.relocate_roots(edit self, scope: Scope) {
  live = @marker.live
  match scope {
    :young => {
      @remembered_fields.drain(edit @memory, value => live.relocated(value))
      @remembered_roots.drain(edit @roots, value => live.relocated(value))
    }
    :full => for edit root in @roots { root = live.relocated(root) }
  }

  for edit field in @new_fields { field = live.relocated(field) }
}
