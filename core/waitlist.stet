// The values of weak entries whose keys a collection hasn't reached yet.
//
// A waiting value displaces its key's header, so the collector finds it at no extra cost if it ever
// marks the key. Going over the tables until nothing changes would take quadratic time on a chain
// of entries in which each value leads to another key.

import ./header
import ./word { Word }

// `displaced` is the key's header, or a link to the value that began to wait before this one.
type Waiter { value: Word, displaced: Word }

pub type Waitlist { waiters: List<Waiter> }

pub fn Waitlist.new() -> Waitlist { Waitlist { waiters: [] } }

pub fn Waitlist.clear(edit self) { @waiters.clear() }

// Makes a value wait for the key whose first word this is.
pub fn Waitlist.add(edit self, edit key_head: Word, value: Word) {
  @waiters.push(Waiter { value, displaced: key_head })
  key_head = header.awaited_by(@waiters.size - 1)
}

// Passes on all the values that wait for a key, and gives the key its real header back.
pub fn Waitlist.wake(self, edit key_head: Word, keep: fn(Word)) {
  while header.is_awaited(key_head) {
    waiter = @waiters[header.waiter(key_head)]
    keep(waiter.value)
    key_head = waiter.displaced
  }
}
