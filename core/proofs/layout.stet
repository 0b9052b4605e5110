// Where a heap's objects are. Memory alone doesn't say, since a header looks like an integer, so
// proofs keep this beside it.

import ../area { Area }
import ../header
import ../word { Word, peek }

// Has each object's header, by its address.
pub spec data Layout { heads: SpecMap<Int, Word> = SpecMap() }

pub spec fn Layout.has(self, at: Int) -> Bool { 0 < at < word.address_end and @heads.has(at) }

pub spec fn Layout.head(self, at: Int) -> Word { @heads.get(at) else word.nil }

pub spec fn Layout.with_head(self, at: Int, head: Word) -> Layout {
  Layout { heads: @heads.with_entry(at, head) }
}

pub spec fn Layout.fields_end(self, at: Int) -> Int { at + 1 + header.field_count(@head(at)) }

pub spec fn Layout.end(self, at: Int) -> Int { at + header.object_words(@head(at)) }

pub spec fn Layout.is_field(self, field: Int) -> Bool {
  any at: Int { @has(at) and at < field < @fields_end(at) }
}

// Whether this object will gain a hidden word when it moves.
pub spec fn Layout.will_grow(self, at: Int) -> Bool {
  @has(at) and header.is_hashed_in_place(@head(at))
}

pub spec fn Layout.count_growing(self, from: Int, to: Int) -> Int {
  opaque

  decreases max(to - from, 0)

  if to <= from { 0 } else { @count_growing(from, to - 1) + Int(@will_grow(to - 1)) }
}

// Whether a word is nil, an integer or a reference to one of these objects.
pub spec fn Layout.is_value(self, value: Word) -> Bool {
  word.is_int(value) or word.to_address(value) == 0 or @has(word.to_address(value))
}

// Whether every header is a real one, and no objects overlap.
pub spec fn Layout.is_tidy(self) -> Bool {
  (every at: Int {
    if @has(at) { word.is_int(@head(at)) and not header.is_awaited(@head(at)) }
  })
    and every at: Int {
      every later: Int {
        if @has(at) and @has(later) and at < later { @end(at) <= later }
      }
    }
}

pub spec fn Layout.is_inside(self, young_area: Area, old_area: Area) -> Bool {
  young_area.top <= old_area.start and every at: Int {
    if @has(at) {
      young_area.start <= at and @end(at) <= young_area.top
        or old_area.start <= at and @end(at) <= old_area.top
    }
  }
}

// Whether an area's count of its hashed objects is right.
pub spec fn Layout.is_counted_by(self, area: Area) -> Bool {
  area.pending_growth == @count_growing(area.start, area.top)
}

// Whether memory holds these objects, and their fields refer to no others.
pub spec fn Layout.describes(self, memory: [Word]) -> Bool {
  (every at: Int {
    if @has(at) { @has_header_in(memory, at) }
  }) and @has_fields_in(memory)
}

// A hidden word has to look like an integer, or a collection would update it.
pub spec fn Layout.has_header_in(self, memory: [Word], at: Int) -> Bool {
  peek(memory, at) == @head(at)
    and if header.has_hidden_word(@head(at)) { word.is_int(peek(memory, @fields_end(at))) }
}

pub spec fn Layout.has_fields_in(self, memory: [Word]) -> Bool {
  every at: Int {
    if @has(at) {
      every field in at + 1..@fields_end(at) { @is_value(peek(memory, field)) }
    }
  }
}

pub proof fn counts_agree(layout: Layout, other: Layout, from: Int, to: Int) {
  require every at in from..to { layout.will_grow(at) == other.will_grow(at) }
  decreases max(to - from, 0)
  claim layout.count_growing(from, to) == other.count_growing(from, to)

  if from < to { counts_agree(layout, other, from, to - 1) }
}

// Nothing from `middle` on adds to the count.
pub proof fn count_of_none(layout: Layout, from: Int, middle: Int, to: Int) {
  require from <= middle <= to, every at in middle..to { not layout.will_grow(at) }
  decreases to - middle
  claim layout.count_growing(from, to) == layout.count_growing(from, middle)
  claim layout.count_growing(from, from) == 0

  if middle < to { count_of_none(layout, from, middle, to - 1) }
}

pub proof fn count_gains_one(layout: Layout, before: Layout, from: Int, to: Int, hashed: Int) {
  require layout.will_grow(hashed), not before.will_grow(hashed)
  require every at in from..to { at == hashed or layout.will_grow(at) == before.will_grow(at) }
  decreases max(to - from, 0)
  claim layout.count_growing(from, to) == before.count_growing(from, to) + Int(from <= hashed < to)

  if from < to { count_gains_one(layout, before, from, to - 1, hashed) }
}
