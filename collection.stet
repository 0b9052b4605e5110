// When to collect, and the two phases of a collection: reserve, and then move.

part of moving_heap

// What one collection did.
pub data Report {
  // The room that was set aside before anything moved.
  reserved_words: Int = 0,
  // How much of that room the survivors took.
  moved_words: Int = 0,
}

// Collects, if that's due before an object of this size is made.
fn Heap.make_room(edit self, words: Size) {
  if words <= @young_end - @young_area.start { @collect_all() }
}

// Collects both areas. Every live object moves, and is old afterward.
pub fn Heap.collect_all(edit self) -> ignorable Report {
  reserved_words = @used_words()
  start = @old_area.room_beside(@young_end, reserved_words)
  @memory.grow_to(start + reserved_words, word.nil)

  var mover = Evacuation(@old_area.top, start, start + reserved_words)
  @move_survivors(edit mover)

  moved_words = mover.free - start
  @young_area.restart_at(@young_area.start)
  @old_area.restart_at(start)
  @old_area.extend(moved_words)
  @collections += 1
  Report { reserved_words, moved_words }
}

fn Heap.move_survivors(edit self, edit mover: Evacuation) {
  // So memory can't run out while the heap is half moved.
  claim never allocates

  for edit root in @roots { root = mover.keep(edit @memory, root) }
  for edit field in @new_fields { field = mover.keep(edit @memory, field) }
  mover.keep_reachable(edit @memory)
}
