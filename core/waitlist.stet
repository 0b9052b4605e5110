// The values of weak entries whose keys a collection hasn't reached yet.
//
// A waiting value displaces its key's header, so the collector finds it at no extra cost if it ever
// moves the key. Going over the tables until nothing changes would take quadratic time on a chain
// of entries in which each value leads to another key.

import ./header
import ./word { Word }

// `displaced` is the key's header, or a link to the value that began to wait before this one.
type Waiter { value: Word, displaced: Word }

// The lists have their full sizes from the start, since a collection mustn't allocate as it moves.
pub type Waitlist {
  waiters: List<Waiter>,
  waiter_count: Size = 0,
  woken: List<Word>,
  woken_count: Size = 0,
}

pub fn Waitlist.new(capacity: Size) -> Waitlist {
  Waitlist {
    waiters: List.filled(capacity, Waiter { value: word.nil, displaced: 0 }),
    woken: List.filled(capacity, word.nil),
  }
}

// Makes a value wait for the key whose first word this is.
pub fn Waitlist.add(edit self, edit key_head: Word, value: Word) {
  @waiters[@waiter_count] = Waiter { value, displaced: key_head }
  key_head = header.awaited_by(@waiter_count)
  @waiter_count += 1
}

// Wakes all the values that wait for a key, and returns the key's real header.
pub fn Waitlist.wake(edit self, key_head: Word) -> Word {
  var head = key_head
  while header.is_awaited(head) {
    waiter = @waiters[header.waiter(head)]
    @woken[@woken_count] = waiter.value
    @woken_count += 1
    head = waiter.displaced
  }

  head
}

pub fn Waitlist.next_woken(edit self) -> Word? {
  if @woken_count == 0 { return none }
  @woken_count -= 1
  @woken[@woken_count]
}
