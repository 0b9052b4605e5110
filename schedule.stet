// When a heap collects by itself. `collection_due` is the whole rule, and the rest of this file
// defines its terms or keeps them up to date.

part of moving_heap

// Between full collections, a heap may collect early once for each this many words of max_words.
// So a full one that turns out to be needless costs about this many moves for each early one.
const words_per_early_collection = 128

// Returns the collection that has to run before an object of this many words is made, if any.
fn Heap.collection_due(self, words: Int) -> Scope? {
  // Garbage mustn't get an allocation refused, so max_words outranks even a pause.
  needed_words = @used_words() + words
  if needed_words > @max_words { return :full }
  if @is_paused() { return none }
  if @owes_full_collection { return :full }

  // This is the usual case, which `has_young_room` tests more quickly.
  has_added_much = @has_added_much_to_tables()
  if @young_area.used_words() + words <= @young_allowance() and not has_added_much { return none }
  if @has_doubled(words) { return :full }

  // This object starts old, so emptying the young area wouldn't help it.
  if words > @young_words() and not has_added_much { return none }

  // Only a full collection can show that there's no room, and an allocation runs just one. So a
  // young one has to be sure to leave room, even if every young object survives and grows.
  if needed_words + @young_area.pending_growth > @max_words { :full } else { :young }
}

// The size of the young area.
fn Heap.young_words(self) -> Int { @young_end - @young_area.start }

// How many words of the young area may be filled before collecting. That's all of them, unless the
// old area leaves little room under max_words.
//
// Stopping short of half of that room leaves enough for a young collection, even if every word is a
// hashed object that survives. But the room may be short because of old garbage, so after enough
// young collections it's all used, and running out of it brings a full one.
fn Heap.young_allowance(self) -> Int {
  claim result <= @max_words - @old_area.used_words()

  room = @max_words - @old_area.used_words()
  is_early = room > 0 and @young_collections < @max_words / words_per_early_collection
  min(@young_words(), if is_early { (room - 1) / 2 } else { room })
}

// Tables and their entries are outside the heap, so without this, dead table objects could fill any
// amount of memory before they filled the young area.
fn Heap.has_added_much_to_tables(self) -> Bool { @table_objects.added_weight > @young_words() }

// Waiting for the heap to double keeps the cost of copying in proportion to what's allocated.
fn Heap.has_doubled(self, new_words: Int = 0) -> Bool {
  @weight() + new_words > 2 * (@last_weight + 2 * @young_words())
}

// What a full collection has to go through, counting each entry and each root as a word, and each
// table object as a few more.
fn Heap.weight(self) -> Int {
  @used_words() + @tables.entry_count + @table_objects.weight() + @root_slots.in_use().size
}

// An allocation asks whether the heap has doubled only if the young area has no room for it, which
// may never happen. So call this wherever else the old area may have grown.
fn Heap.owe_full_collection_if_doubled(edit self) {
  if @has_doubled() { @owes_full_collection = true }
}

// Updates what the rule remembers, once a collection has run.
fn Heap.reschedule_after(edit self, scope: Scope) {
  match scope {
    :young => @young_collections += 1
    :full => (@last_weight, @young_collections, @owes_full_collection) = (@weight(), 0, false)
  }

  @update_young_limit()
}

// Stops allocations from collecting until `resume_collecting`, apart from one that would pass
// `max_words`. Meanwhile, objects that the young area has no room for start old. Pauses nest.
pub fn Heap.pause_collecting(edit self) {
  claim @is_paused() and @pauses == old @pauses + 1 and @has_only_rescheduled(old self)

  @pauses += 1
  @update_young_limit()
}

// Ends one pause, without collecting. It panics if the heap isn't paused. If the heap has doubled
// when the last pause ends, the next allocation outside a pause runs a full collection.
pub fn Heap.resume_collecting(edit self) {
  claim (old self).is_paused() and @is_paused() == (old @pauses > 1)
  claim @pauses == old @pauses - 1 and @has_only_rescheduled(old self)
  claim if not @is_paused() and @has_doubled() { @owes_full_collection }

  if not @is_paused() { panic("a heap that isn't paused was resumed") }
  @pauses -= 1
  if @is_paused() { return }
  @owe_full_collection_if_doubled()
  @update_young_limit()
}

pub fn Heap.is_paused(self) -> Bool { @pauses > 0 }

// An allocation's quick path makes just this test. If it passes, the object can start young and no
// collection is due, since young_limit is kept low enough for that.
fn Heap.has_young_room(self, words: Int) -> Bool { @young_area.top + words <= @young_limit }

// Call this whenever the old area's size, the pauses or what's owed may have changed.
fn Heap.update_young_limit(edit self) {
  @young_limit = @young_area.start + @young_allowance()
  @close_quick_path_if_due()
}

// Two things bring a collection however much room the young area has. Call this, which is cheaper
// than `update_young_limit`, after adding a table object or an entry to one.
inline fn Heap.close_quick_path_if_due(edit self) {
  if (@owes_full_collection or @has_added_much_to_tables()) and not @is_paused() {
    @young_limit = min(@young_limit, @young_area.start)
  }
}
