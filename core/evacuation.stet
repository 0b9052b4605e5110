// The copying at the heart of a collection, by Cheney's algorithm. The copies themselves are the
// queue of objects to scan, so it needs no stack, and no memory beyond what was reserved.

import ./area { Area }
import ./header
import ./identity
import ./waitlist { Waitlist }
import ./word { Address, Word }

// How many words ahead to load memory. Objects tend to be reached in the order in which they lie.
const prefetch_distance = 256

pub type Scope = young | full

// Objects below condemned_end are moved or die. The copies fill the reserved room, from start up
// to limit. Those below scanned have had their fields updated, and the next one goes at free.
pub unique type Evacuation {
  pub readonly scope: Scope,
  // The areas as they were before the collection, which is what hashes are worked out from.
  young_area: Area,
  old_area: Area,
  condemned_end: Address,
  pub readonly start: Address,
  scanned: Address,
  free: Address,
  pub readonly limit: Address,
  waitlist: Waitlist = Waitlist(0),
  pub readonly grown_objects: Int = 0,
}
  claim @free <= @limit

// Plans to move the young area's objects to the top of the old area.
pub fn Evacuation.of_young(young_area: Area, old_area: Area) -> Evacuation {
  require young_area.top <= old_area.start
  claim result.limit - result.start == room_for(young_area)
  claim result.is_clear_of(young_area) and result.is_clear_of(old_area)

  start = old_area.top
  limit = start + young_area.words_after_move()
  condemned_end = young_area.top
  Evacuation {
    scope: :young,
    young_area,
    old_area,
    condemned_end,
    start,
    scanned: start,
    free: start,
    limit,
  }
}

// Plans to move the objects of both areas to a new old area, at or above floor.
pub fn Evacuation.of_both(young_area: Area, old_area: Area, floor: Address) -> Evacuation {
  require young_area.top <= floor <= old_area.start
  claim result.limit - result.start == room_for(young_area) + room_for(old_area)
  claim result.is_clear_of(young_area) and result.is_clear_of(old_area)

  words = young_area.words_after_move() + old_area.words_after_move()
  start = old_area.room_beside(floor, words)
  limit = start + words
  condemned_end = old_area.top
  Evacuation {
    scope: :full,
    young_area,
    old_area,
    condemned_end,
    start,
    scanned: start,
    free: start,
    limit,
  }
}

spec fn room_for(area: Area) -> Int { area.top - area.start + area.pending_growth }

spec fn Evacuation.is_clear_of(self, area: Area) -> Bool {
  @limit <= area.start or area.top <= @start
}

// Makes room for this many calls of `keep_if_key_survives`.
pub fn Evacuation.reserve_weak_entries(edit self, count: Size) { @waitlist = Waitlist(count) }

pub fn Evacuation.reserved_words(self) -> Size { @limit - @start }

pub fn Evacuation.moved_words(self) -> Size { @free - @start }

// Keeps a value alive, and returns what to store in its place. Don't pass that to it again,
// since the address of a copy can look condemned too.
pub inline fn Evacuation.keep(edit self, edit memory: [Word], value: Word) -> Word {
  if not word.points_below(value, @condemned_end) { return value }
  word.of_address(@move(edit memory, word.to_address(value)))
}

// Keeps a weak entry's value alive, now or later, if anything else keeps its key alive.
pub fn Evacuation.keep_if_key_survives(edit self, edit memory: [Word], key: Address, value: Word) {
  if not word.points_below(value, @condemned_end) { return }
  if @survives(memory, key) {
    _ = @keep(edit memory, value)
  } else {
    @waitlist.add(edit memory[key], value)
  }
}

// Whether the object that was at this address is known to survive. That's final once there's
// nothing left for `keep_reachable` to do.
pub fn Evacuation.survives(self, memory: [Word], address: Address) -> Bool {
  address >= @condemned_end or header.is_forwarded(memory[address])
}

// Keeps all that can be reached from what's been kept so far.
pub fn Evacuation.keep_reachable(edit self, edit memory: [Word]) {
  loop {
    @scan_copies(edit memory)
    value = @waitlist.next_woken() else return
    _ = @keep(edit memory, value)
  }
}

fn Evacuation.scan_copies(edit self, edit memory: [Word]) {
  while @scanned < @free {
    memory.prefetch(@scanned + prefetch_distance)
    head = memory[@scanned]
    first_field = @scanned + 1
    for at in first_field..first_field + header.field_count(head) {
      memory[at] = @keep(edit memory, memory[at])
    }

    @scanned += header.object_words(head)
  }
}

// Copies an object, unless that's been done, and returns its new address.
inline fn Evacuation.move(edit self, edit memory: [Word], from: Address) -> Address {
  var head = memory[from]
  if header.is_forwarded(head) { return header.forwarding_address(head) }
  if header.is_awaited(head) { head = @waitlist.wake(head) }

  to = @free
  memory.prefetch(from + prefetch_distance)
  memory.prefetch(to + prefetch_distance)
  new_head = header.after_move(head)
  @free += header.object_words(new_head)
  if @free > @limit { panic("a collection needed more room than it reserved") }
  memory[to] = new_head
  memory.copy_items(from + 1, to + 1, header.object_words(head) - 1)
  memory[from] = header.forwarded_to(to)
  if header.is_hashed_in_place(head) {
    memory[@free - 1] = identity.hash_at(@young_area, @old_area, from)
    @grown_objects += 1
  }

  to
}
