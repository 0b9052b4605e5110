// The copying at the heart of a collection, by Cheney's algorithm. The copies themselves are the
// queue of objects to scan, so it needs no stack, and no memory beyond what was reserved.

import ./header
import ./word { Address, Word }

// Objects below condemned_end are moved or die. The copies fill the reserved room, from start up
// to limit. Those below scanned have had their fields updated, and the next one goes at free.
pub type Evacuation {
  condemned_end: Address,
  pub readonly start: Address,
  scanned: Address,
  free: Address,
  limit: Address,
}

// Begins to move the objects below condemned_end into the room from start up to limit.
pub fn Evacuation.new(condemned_end: Address, start: Address, limit: Address) -> Evacuation {
  Evacuation { condemned_end, start, scanned: start, free: start, limit }
}

pub fn Evacuation.reserved_words(self) -> Size { @limit - @start }

pub fn Evacuation.moved_words(self) -> Size { @free - @start }

// Keeps a value alive, and returns what to store in its place. Call it once for each place, since
// the address of a copy can look condemned too.
pub inline fn Evacuation.keep(edit self, edit memory: [Word], value: Word) -> Word {
  if not word.points_below(value, @condemned_end) { return value }
  word.of_address(@move(edit memory, word.to_address(value)))
}

// Keeps all that can be reached from what's been kept so far.
pub fn Evacuation.keep_reachable(edit self, edit memory: [Word]) {
  while @scanned < @free {
    head = memory[@scanned]
    first_field = @scanned + 1
    for at in first_field..first_field + header.field_count(head) {
      memory[at] = @keep(edit memory, memory[at])
    }

    @scanned += header.object_words(head)
  }
}

// Copies an object, unless that's been done, and returns its new address.
inline fn Evacuation.move(edit self, edit memory: [Word], from: Address) -> Address {
  head = memory[from]
  if header.is_forwarded(head) { return header.forwarding_address(head) }

  to = @free
  words = header.object_words(head)
  @free += words
  if @free > @limit { panic("a collection needed more room than it reserved") }
  memory.copy_items(from, to, words)
  memory[from] = header.forwarded_to(to)
  to
}
