// The three phases of a collection: mark, reserve, and then move. schedule.stet says when one runs.

part of moving_heap

// What a collection covers: `:young` for the young area, or `:full` for both.
pub type Scope = evacuation.Scope

// What one collection did.
pub data Report {
  scope: Scope,
  // The room that was set aside before anything moved, as if every object were going to survive.
  reserved_words: Int,
  // How much of that room the survivors took. The rest takes no memory from the system.
  moved_words: Int,
  // The objects that gained a hidden word.
  grown_objects: Int,
  // The table entries that it looked at, because their keys or their values were in its scope.
  visited_entries: Int,
  // The entries that were filed under a new address, because their keys moved.
  repaired_entries: Int,
  // The entries that were removed, because their weak keys died.
  dropped_entries: Int,
  // The table objects that died. Their entries count as neither visited, repaired nor dropped.
  freed_tables: Int = 0,
}

// Collects the young area, whose survivors become old. Old objects stay where they are, and what
// they refer to survives even if they're garbage. If that leaves the heap doubled, the next
// allocation outside a pause runs a full collection.
pub fn Heap.collect_young(edit self) -> ignorable Report {
  claim if (old self).is_valid() { @has_kept_all(old self) }
  claim result.scope == :young and if @has_doubled() { @owes_full_collection }

  report = @collect(:young)
  @owe_full_collection_if_doubled()
  @update_young_limit()
  report
}

// Collects both areas. Every live object moves, and is old afterward.
pub fn Heap.collect_all(edit self) -> ignorable Report {
  claim if (old self).is_valid() { @has_kept_all(old self) }

  @collect(:full)
}

// Runs a full collection if the heap has doubled, and otherwise a young one. Call it between frames
// to keep garbage from piling up, even in a heap that only allocates while it's paused.
pub fn Heap.collect_young_or_all(edit self) -> ignorable Report {
  claim if (old self).is_valid() { @has_kept_all(old self) }
  claim (result.scope == :full) == (old self).has_doubled()
  claim @collections == old @collections + 1 and @last_report == result

  if @has_doubled() { @collect_all() } else { @collect_young() }
}

fn Heap.collect(edit self, scope: Scope) -> Report {
  claim if (old self).is_valid() { @is_valid() and @has_kept_all(old self) }
  claim @collections == old @collections + 1 and @new_fields.size == old @new_fields.size

  freed_tables = @mark(scope)
  thinning = @table_objects.thinning_tables(scope)
  mover = @plan(scope)
  moved_words = @reserve(mover)
  spec ready = self
  report = Report { ..@evacuate(mover, moved_words), freed_tables }

  // Shrinking may allocate, so it comes after the move.
  @table_objects.shrink_thinned(thinning)
  @reschedule_after(scope)
  @last_report = report
  proof if (old self).is_valid() {
    evacuation_keeps_all(self, ready, mover, moved_words)
    marking_changes_nothing_kept(self, ready, old self)
  }

  report
}

// Finds the survivors. It frees the tables of the table objects that died, and returns how many.
fn Heap.mark(edit self, scope: Scope) -> Size {
  spec was_valid = (old self).is_valid()

  claim if was_valid { @is_marked(scope) and @has_only_marked(old self) }

  @marker.reset(if scope is :full { @old_area.top } else { @young_area.top }, @memory, @layout)
  if scope is :young {
    for position, at in @remembered_fields.places {
      invariant if was_valid { (old self).is_marking(scope, @marker, @memory) }
      invariant if was_valid {
        every earlier in @remembered_fields.places[..position] {
          @marker.is_kept(peek(old @memory, earlier))
        }
      }

      @remembered_fields.prefetch_after(@memory, position)
      @marker.keep(edit @memory, @memory[at])
    }
  }

  spec with_fields = @marker
  slots: [Size] = if scope is :young { @remembered_roots.places } else { @root_slots.in_use() }
  for position, slot in slots {
    invariant if was_valid {
      @marker.is_sound(@memory) and @marker.follows_from(with_fields)
    }

    invariant if was_valid {
      every earlier in slots[..position] { @marker.is_kept(peek(@roots, earlier)) }
    }

    @marker.keep(edit @memory, @roots[slot])
  }

  @marker.keep_all(edit @memory, @new_fields)
  prove if was_valid {
    (old self).is_marking(scope, @marker, @memory) and (old self).has_kept_starts(scope, @marker)
  }

  freed_tables = @mark_tables(scope)
  proof if was_valid { marking_finds_all(self, old self, scope) }
  freed_tables
}

// Marks what both sorts of table keep alive. It frees the dead table objects' tables, and returns
// how many.
fn Heap.mark_tables(edit self, scope: Scope) -> Size {
  spec is_sound = (old @tables).can_mark(scope, old @marker, old @memory)
    and (old @table_objects).can_mark(scope, old @marker, old @memory)

  claim @marker.is_idle() and @tables.has_tables_of(old @tables)
  claim if is_sound {
    @marker.is_sound(@memory) and @marker.follows_from(old @marker)
  }

  claim if is_sound {
    @tables.is_valid() and @tables.is_due_for(scope) and @tables.is_marked(@marker.live)
  }

  claim if is_sound {
    @table_objects.is_swept(scope, @marker.live)
      and @table_objects.has_kept_survivors(old @table_objects, @marker.live)
  }

  @tables.mark_strong(scope, edit @marker, edit @memory)

  // Waiting for a weak key writes to its header, which for a dead key is a needless cache miss. So
  // try to do without. That can't work beside table objects, which may yet keep more keys alive.
  if not @table_objects.has_any_in(scope)
      and @tables.settle_weak(scope, edit @marker, edit @memory) {
    proof if is_sound {
      table_objects.none_need_marking(@table_objects, scope, @marker, @memory)
    }

    return 0
  }

  @tables.wait_for_weak_keys(scope, edit @marker, edit @memory)
  spec waiting = @marker
  @table_objects.mark(scope, edit @marker, edit @memory)
  proof if is_sound {
    table_set.waiting_marks_all(@tables, scope, @marker, waiting, @memory)
  }

  @table_objects.free_dead(proof_only(scope), @marker.live)
}

fn Heap.plan(self, scope: Scope) -> Evacuation {
  claim result.scope == scope and if @is_marked(scope) { @is_planned_by(result) }

  if scope is :young { return Evacuation.of_young(@young_area, @old_area) }
  Evacuation.of_both(@young_area, @old_area, @young_end, @marker.live.survivors_in(@old_area))
}

// Takes all the memory that moving needs, and returns how many words the survivors will take.
fn Heap.reserve(edit self, mover: Evacuation) -> Size {
  spec was_planned = (old self).is_marked(mover.scope) and (old self).is_planned_by(mover)

  // So it never finds that it needs more room than was reserved.
  claim before Evacuation.place_survivors(_, live) {
    if was_planned { mover.room_needed(live) <= mover.limit - mover.start }
  }

  claim if was_planned { @is_ready(mover, result) }
  claim @has_only_reserved(old self) and @memory.size >= mover.start + mover.lift + result

  proof if was_planned { evacuation.room_is_enough(mover, @marker.live) }
  moved_words = mover.place_survivors(edit @marker.live)
  @memory.grow_to(mover.start + mover.lift + moved_words, word.nil)
  @tables.reserve(mover.scope)
  @table_objects.reserve(mover.scope)
  moved_words
}

// Moves the survivors into the room that was reserved.
fn Heap.evacuate(edit self, mover: Evacuation, moved_words: Size) -> Report {
  // So memory can't run out while the heap is half moved.
  claim never allocates
  claim if (old self).is_ready(mover, moved_words) {
    @is_evacuation_of(old self, mover, moved_words)
  }

  spec was_ready = @is_ready(mover, moved_words)
  proof if was_ready {
    survivors_have_places(self, mover, moved_words)
    live_map.new_layout_has_survivors(@marker.live, @young_end, word.address_end)
  }

  @relocate_roots(mover.scope)
  spec drained = @memory
  proof if was_ready { draining_spares_headers(old self, mover.scope, drained) }
  mover.move_survivors(edit @memory, @marker.live, moved_words)
  prove every at: Int {
    if was_ready and @marker.live.keeps(at) { (old self).is_moved_in(@memory, at) }
  } by {
    survivor_is_moved(old self, mover, moved_words, drained, @memory, at)
  }

  in_tables = @tables.repair(mover.scope, @marker.live)
  in_objects = @table_objects.repair(mover.scope, @marker.live)

  @young_area.restart_at(@young_area.start)
  if mover.scope is :full { @old_area.restart_at(mover.start) }
  @old_area.extend(moved_words)
  @layout = proof_only(@marker.live.new_layout(word.address_end))
  @collections += 1
  Report {
    scope: mover.scope,
    reserved_words: mover.reserved_words(),
    moved_words,
    grown_objects: @marker.live.growing.size,
    visited_entries: in_tables.visited + in_objects.visited,
    repaired_entries: in_tables.repaired + in_objects.repaired,
    dropped_entries: in_tables.dropped + in_objects.dropped,
  }
}

simd fn Heap.relocate_roots(edit self, scope: Scope) {
  spec was_placed = (old self).is_marked(scope) and (old @marker).live.is_one_to_one(old @young_end)

  claim if was_placed { @has_relocated_roots(scope, old self) }

  proof if was_placed { live_map.forwarding_follows(@marker.live, @young_end) }
  live = @marker.live
  match scope {
    :young => {
      @remembered_fields.drain(edit @memory, live)
      @remembered_roots.drain(edit @roots, live)
    }
    :full => {
      // The remembered fields are about to move, and their places would then be wrong.
      @remembered_fields.clear(edit @memory)
      @remembered_roots.clear(edit @roots)
      live.relocate_at(edit @roots, @root_slots.in_use())
    }
  }

  live.relocate_all(edit @new_fields)
}
