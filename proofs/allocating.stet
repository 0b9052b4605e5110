// What every allocation promises, and what every call leaves of the rule for when to collect.

part of moving_heap

// The promise of an allocation of this many words. `outcome` is the new object, or none if it was
// refused. `was_valid` says whether the heap was valid, and any objects in the fields were its own.
spec fn Heap.has_allocated(
  self,
  outcome: Object?,
  words: Int,
  was_valid: Bool,
  before: Heap,
) -> Bool {
  @collections <= before.collections + 1
    and (if before.must_collect_all() { @has_collected_all(before) })
    and (if before.is_paused_with_room(words) { @collections == before.collections })
    and (if was_valid { @is_valid() and @has_kept_all(before) })
    and if outcome is some(object) {
      @has_made(object, words, was_valid, before)
    } else {
      @is_too_full_for(words, before) and not before.is_paused_with_room(words)
    }
}

// What an allocation promises of its new object.
spec fn Heap.has_made(self, object: Object, words: Int, was_valid: Bool, before: Heap) -> Bool {
  object.heap_id == @id
    and (if before.is_young_limit_safe() { @used_words() <= @max_words })
    and if was_valid {
      @is_new(object, words, before)
        and if before.is_paused_with_room(words) { before.is_placed_by_fit(object, words) }
    }
}

// Whether max_words is the same, young_limit is still low enough, and nothing but a full collection
// has settled one that was owed.
spec fn Heap.has_kept_schedule(self, before: Heap) -> Bool {
  @max_words == before.max_words
    and (if before.is_young_limit_safe() { @is_young_limit_safe() })
    and (if before.heeds_what_it_owes() { @heeds_what_it_owes() })
    and if before.owes_full_collection { @owes_full_collection or @has_collected_all(before) }
}

// Whether filling the young area up to young_limit would keep the heap within max_words.
spec fn Heap.is_young_limit_safe(self) -> Bool {
  @young_limit - @young_area.start + @old_area.used_words() <= @max_words
}

// Whether an allocation outside a pause would take its slow path, if a full collection is owed.
spec fn Heap.heeds_what_it_owes(self) -> Bool {
  if @owes_full_collection and @pauses == 0 { @young_limit <= @young_area.start }
}

// Whether the next allocation has to run a full collection.
spec fn Heap.must_collect_all(self) -> Bool {
  @owes_full_collection and @pauses == 0 and @heeds_what_it_owes()
}

spec fn Heap.has_collected_all(self, before: Heap) -> Bool {
  @collections == before.collections + 1 and @last_report?.scope == :full
}

// Whether a heap that has been asked for this many words is right to say that it's full. It has to
// have just run a full collection, as only that leaves no garbage to count.
spec fn Heap.is_too_full_for(self, words: Int, before: Heap) -> Bool {
  @has_collected_all(before) and @used_words() + words > @max_words
}

// Whether the heap is paused, and this many more words would be within max_words.
pub spec fn Heap.is_paused_with_room(self, words: Int) -> Bool {
  @pauses > 0 and @used_words() + words <= @max_words
}

// Whether an object that's made next is young just if it fits in what's left of the young area.
spec fn Heap.is_placed_by_fit(self, object: Object, words: Int) -> Bool {
  (object.address < @young_end) == (words <= @young_end - @young_area.top)
}
