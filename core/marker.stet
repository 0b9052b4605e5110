// The first phase of a collection, which finds the survivors and moves nothing.
//
// It works through a queue of objects, so that it can load the later ones from memory while it
// looks at the earlier ones.

part proofs/marker

import masks
import ./header
import ./live_map { LiveMap }
import ./proofs/layout { Layout }
import ./waitlist { Waitlist }
import ./word { Address, Word, peek, row_words }

// How many objects ahead to load memory.
const prefetch_distance = 32

// How many fields or roots to follow at a time, which keeps them and what they lead to cached.
const batch_size = 512

// Fields of a large object that haven't been followed yet.
type Span { start: Int, end: Int }

pub type Marker {
  pub live: LiveMap,
  // Objects that have been reached but not looked at. They may be marked already.
  reached: List<Address> = [],
  spans: List<Span> = [],
  waitlist: Waitlist = Waitlist(),
  // The slots of the tables whose owners have been found to survive, in that order.
  pub readonly woken: List<Size> = [],
  // Memory as it was when marking began.
  pub readonly original: ProofOnly<List<Word>> = proof_only([]),
}

pub fn Marker.new(young_end: Address) -> Marker { Marker { live: LiveMap(young_end) } }

pub fn Marker.reset(edit self, condemned_end: Address, memory: [Word], layout: ProofOnly<Layout>) {
  claim @live.condemned_end == condemned_end and @live.skew == old @live.skew
  claim identical(@live.layout, layout) and @original == memory
  claim if (old self).is_idle() and layout.is_tidy() and layout.describes(memory) {
    @is_sound(memory)
  }

  @original = proof_only(memory)
  @live.reset(condemned_end, layout)
  @waitlist.clear()
  @woken.clear()
}

// Keeps a value alive. It's marked by the next `keep_reachable`, if not before.
pub inline fn Marker.keep(edit self, edit memory: [Word], value: Word) {
  claim if (old self).is_sound(old memory) and (old @live).layout.is_value(value) {
    @is_sound(memory) and @follows_from(old self) and @is_kept(value)
  }

  @reach(value)
  if @reached.size >= batch_size { @keep_reachable(edit memory) }
}

pub inline fn Marker.keep_all(edit self, edit memory: [Word], values: [Word]) {
  spec is_sound = (old self).is_sound(old memory)
    and every value in values { (old @live).layout.is_value(value) }

  claim if is_sound {
    @is_sound(memory) and @follows_from(old self) and every value in values { @is_kept(value) }
  }

  for at, value in values {
    invariant if is_sound { @is_sound(memory) and @follows_from(old self) }
    invariant if is_sound {
      every earlier in values[..at] { @is_kept(earlier) }
    }

    @keep(edit memory, value)
  }
}

// Whether a value refers to an object that isn't known to survive.
pub fn Marker.is_in_doubt(self, value: Word) -> Bool {
  word.points_below(value, @live.condemned_end) and not @live.is_marked(word.to_address(value))
}

// Keeps a weak entry's value alive, now or later, if anything else keeps its key alive.
pub fn Marker.keep_if_key_survives(edit self, edit memory: [Word], key: Address, value: Word) {
  spec layout = (old @live).layout

  claim if (old self).is_sound(old memory) and layout.has(key) and layout.is_value(value) {
    @is_sound(memory) and @follows_from(old self) and @is_kept_with(key, value)
  }

  if not @is_in_doubt(value) { return }
  if @live.survives(key) {
    @keep(edit memory, value)
  } else {
    @waitlist.add(edit memory[key], proof_only(key), value)
  }
}

// Adds a table's slot to `woken`, now or later, if its owner survives.
pub fn Marker.wake_if_owner_survives(edit self, edit memory: [Word], owner: Address, slot: Size) {
  claim if (old self).is_sound(old memory) and (old @live).layout.has(owner) {
    @is_sound(memory) and @follows_from(old self) and @is_woken_with(owner, slot)
  }

  if @live.survives(owner) {
    @woken.push(slot)
  } else {
    @waitlist.add(edit memory[owner], proof_only(owner), word.of_int(slot))
  }
}

// Marks all that can be reached from what's been kept so far.
pub simd fn Marker.keep_reachable(edit self, edit memory: [Word]) {
  spec was_sound = (old self).is_sound(old memory)

  claim @is_idle()
  claim if was_sound { @is_sound(memory) and @follows_from(old self) }

  loop {
    var at = 0
    while at < @reached.size {
      invariant if was_sound { @is_sound(memory) and @follows_from(old self) }
      invariant if was_sound {
        every earlier in 0..at { @live.marks().live.has(@reached[earlier]) }
      }

      if @reached.get(at + prefetch_distance) is some(later) {
        memory.prefetch(later)
        memory.prefetch(later + row_words)
        @live.prefetch(later)
      }

      @visit(edit memory, @reached[at])
      at += 1

      // A long list would otherwise leave the queue with a word for each of its links.
      if at > 4 * batch_size and 2 * at > @reached.size {
        @reached.remove_range(0, at)
        at = 0
      }
    }

    @reached.clear()
    span = @spans.pop() else return
    @follow(memory, span.start, span.end)
  }
}

inline fn Marker.visit(edit self, edit memory: [Word], address: Address) {
  claim (old @reached).is_prefix_of(@reached)
  claim if (old self).is_sound(old memory) and (old @reached).has(address) {
    @has_visited(memory, address, old self)
  }

  if @live.is_marked(address) { return }
  head = memory[address]
  field_count = header.field_count(head)
  if field_count > row_words or not header.is_settled(head) or address + row_words >= memory.size {
    return @visit_unusual(edit memory, address)
  }

  // Looking at a whole row spares a loop whose length the processor couldn't predict.
  @live.mark_small(address, header.object_words(head))
  @follow_row(memory[address + 1..address + 1 + row_words], field_count)
}

inline fn Marker.follow_row(edit self, row: [Word], field_count: Int) {
  require row.size == row_words and 0 <= field_count <= row_words
  claim identical(self, Marker { ..old self, reached: @reached })
  claim @has_reached(row[..field_count], old self)

  var lanes = word.lanes_pointing_below(row, @live.condemned_end) & ((u64(1) << field_count) - 1)
  while lanes != 0 {
    invariant @reaches_only(row[..field_count], old self)
    invariant every k in 0..64 {
      if has_bit(lanes, k) {
        k < field_count and word.points_below(row[k], @live.condemned_end)
      }
    }

    invariant every k in 0..field_count { has_bit(lanes, k) or @is_kept(row[k]) }

    @reached.push(word.to_address(row[masks.first_set_bit(lanes)]))
    lanes = masks.clear_first_set_bit(lanes)
  }
}

fn Marker.visit_unusual(edit self, edit memory: [Word], address: Address) {
  claim (old @reached).is_prefix_of(@reached)
  claim if (old self).is_sound(old memory)
      and (old @reached).has(address)
      and not (old @live).moves(address) {
    @has_visited(memory, address, old self)
  }

  if header.is_awaited(memory[address]) {
    @waitlist.wake(
      edit memory[address],
      edit @reached,
      edit @woken,
      proof_only(address),
      @live.layout,
    )
  }

  head = memory[address]
  words = header.object_words(head)
  @live.mark(address, words)
  if header.is_hashed_in_place(head) { @live.mark_growing(address, words) }
  @follow(memory, address + 1, address + 1 + header.field_count(head))
}

inline fn Marker.follow(edit self, memory: [Word], start: Int, end: Int) {
  claim identical(self, Marker { ..old self, reached: @reached, spans: @spans })
  claim (old @reached).is_prefix_of(@reached)
  claim if (old self).is_sound_but_for(memory, Span { start, end }) { @is_sound(memory) }

  if end - start > batch_size { @spans.push(Span { start: start + batch_size, end }) }
  @reach_all(memory[start..min(end, start + batch_size)])
}

inline fn Marker.reach_all(edit self, values: [Word]) {
  claim identical(self, Marker { ..old self, reached: @reached })
  claim @has_reached(values, old self)

  for value in values { @reach(value) }
}

inline fn Marker.reach(edit self, value: Word) {
  if word.points_below(value, @live.condemned_end) { @reached.push(word.to_address(value)) }
}
