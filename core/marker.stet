// The first phase of a collection, which finds the survivors and moves nothing.
//
// It works through a queue of objects, so that it can load the later ones from memory while it
// looks at the earlier ones.

import masks
import ./header
import ./live_map { LiveMap }
import ./waitlist { Waitlist }
import ./word { Address, Word, row_words }

// How many objects ahead to load memory.
const prefetch_distance = 32

// How many fields or roots to follow at a time, which keeps them and what they lead to cached.
const batch_size = 512

// Fields of a large object that haven't been followed yet.
type Span { start: Int, end: Int }

pub type Marker {
  pub live: LiveMap,
  // Objects that have been reached but not looked at. They may be marked already.
  reached: List<Address> = [],
  spans: List<Span> = [],
  waitlist: Waitlist = Waitlist(),
}

pub fn Marker.new(young_end: Address) -> Marker { Marker { live: LiveMap(young_end) } }

pub fn Marker.reset(edit self, condemned_end: Address) {
  @live.reset(condemned_end)
  @waitlist.clear()
}

// Keeps a value alive. It's marked by the next `keep_reachable`, if not before.
pub inline fn Marker.keep(edit self, edit memory: [Word], value: Word) {
  @reach(value)
  if @reached.size >= batch_size { @keep_reachable(edit memory) }
}

// Whether a value refers to an object that isn't known to survive.
pub fn Marker.is_in_doubt(self, value: Word) -> Bool {
  word.points_below(value, @live.condemned_end) and not @live.is_marked(word.to_address(value))
}

// Keeps a weak entry's value alive, now or later, if anything else keeps its key alive.
pub fn Marker.keep_if_key_survives(edit self, edit memory: [Word], key: Address, value: Word) {
  if not @is_in_doubt(value) { return }
  if @live.survives(key) {
    @keep(edit memory, value)
  } else {
    @waitlist.add(edit memory[key], value)
  }
}

// Marks all that can be reached from what's been kept so far.
pub simd fn Marker.keep_reachable(edit self, edit memory: [Word]) {
  loop {
    var at = 0
    while at < @reached.size {
      if @reached.get(at + prefetch_distance) is some(later) {
        memory.prefetch(later)
        memory.prefetch(later + row_words)
        @live.prefetch(later)
      }

      @visit(edit memory, @reached[at])
      at += 1

      // A long list would otherwise leave the queue with a word for each of its links.
      if at > 4 * batch_size and 2 * at > @reached.size {
        @reached.remove_range(0, at)
        at = 0
      }
    }

    @reached.clear()
    span = @spans.pop() else return
    @follow(memory, span.start, span.end)
  }
}

inline fn Marker.visit(edit self, edit memory: [Word], address: Address) {
  if @live.is_marked(address) { return }
  head = memory[address]
  field_count = header.field_count(head)
  if field_count > row_words or not header.is_settled(head) or address + row_words >= memory.size {
    return @visit_unusual(edit memory, address)
  }

  // Looking at a whole row spares a loop whose length the processor couldn't predict.
  @live.mark_small(address, header.object_words(head))
  row = memory[address + 1..address + 1 + row_words]
  var lanes = word.lanes_pointing_below(row, @live.condemned_end) & ((u64(1) << field_count) - 1)
  while lanes != 0 {
    @reached.push(word.to_address(row[masks.first_set_bit(lanes)]))
    lanes = masks.clear_first_set_bit(lanes)
  }
}

fn Marker.visit_unusual(edit self, edit memory: [Word], address: Address) {
  if header.is_awaited(memory[address]) { @wake(edit memory[address]) }

  head = memory[address]
  words = header.object_words(head)
  @live.mark(address, words)
  if header.is_hashed_in_place(head) { @live.mark_growing(address, words) }
  @follow(memory, address + 1, address + 1 + header.field_count(head))
}

inline fn Marker.follow(edit self, memory: [Word], start: Int, end: Int) {
  if end - start > batch_size { @spans.push(Span { start: start + batch_size, end }) }
  for value in memory[start..min(end, start + batch_size)] { @reach(value) }
}

inline fn Marker.reach(edit self, value: Word) {
  if word.points_below(value, @live.condemned_end) { @reached.push(word.to_address(value)) }
}

fn Marker.wake(edit self, edit key_head: Word) {
  @waitlist.wake(edit key_head, value => @reached.push(word.to_address(value)))
}
