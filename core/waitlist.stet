// The values of weak entries whose keys a collection hasn't reached yet, and the tables whose
// owners it hasn't. A table waits as an integer, which is its slot.
//
// A waiting value displaces its key's header, so the collector finds it at no extra cost if it ever
// marks the key. Going over the tables until nothing changes would take quadratic time on a chain
// of entries in which each value leads to another key.

import ./header
import ./proofs/layout { Layout }
import ./word { Address, Word }

// `displaced` is the key's header, or a link to the value that began to wait before this one.
pub data Waiter { key: ProofOnly<Address>, value: Word, displaced: Word }

pub type Waitlist { pub readonly waiters: List<Waiter> }

pub fn Waitlist.new() -> Waitlist { Waitlist { waiters: [] } }

pub fn Waitlist.clear(edit self) { @waiters.clear() }

// Makes a value wait for the key whose first word this is.
pub fn Waitlist.add(edit self, edit key_head: Word, key: ProofOnly<Address>, value: Word) {
  @waiters.push(Waiter { key, value, displaced: key_head })
  key_head = header.awaited_by(@waiters.size - 1)
}

// Adds the values that wait for a key to `reached`, and any table to `woken`. The key gets its real
// header back.
pub fn Waitlist.wake(
  self,
  edit key_head: Word,
  edit reached: List<Address>,
  edit woken: List<Size>,
  key: ProofOnly<Address>,
  layout: ProofOnly<Layout>,
) {
  spec is_sound = @is_valid(layout) and @is_link(old key_head, key, @waiters.size, layout)

  claim (old reached).is_prefix_of(reached) and (old woken).is_prefix_of(woken)
  claim every at in reached {
    (old reached).has(at) or any waiter in @waiters {
      not word.is_int(waiter.value) and word.to_address(waiter.value) == at
    }
  }

  claim if is_sound { key_head == layout.head(key) }
  claim if is_sound {
    every waiter in @waiters {
      if waiter.key == key { is_awake(waiter.value, reached, woken) }
    }
  }

  spec var end = @waiters.size
  while header.is_awaited(key_head) {
    invariant if is_sound { @is_link(key_head, key, end, layout) }
    invariant if is_sound {
      every at in end..@waiters.size {
        if @waiters[at].key == key { is_awake(@waiters[at].value, reached, woken) }
      }
    }

    waiter = @waiters[header.waiter(key_head)]
    spec end = header.waiter(key_head)
    if word.is_int(waiter.value) {
      woken.push(word.to_int(waiter.value))
    } else {
      reached.push(word.to_address(waiter.value))
    }

    key_head = waiter.displaced
  }
}

spec fn is_awake(value: Word, reached: [Address], woken: [Size]) -> Bool {
  if word.is_int(value) {
    any slot in woken { slot == word.to_int(value) }
  } else {
    reached.has(word.to_address(value))
  }
}

pub spec fn Waitlist.is_valid(self, layout: Layout) -> Bool {
  every at, waiter in @waiters { @is_link(waiter.displaced, waiter.key, at, layout) }
}

// Whether a word leads to the last of a key's waiters below `end`, or is its header if it has none.
pub spec fn Waitlist.is_link(self, link: Word, key: Int, end: Int, layout: Layout) -> Bool {
  last = if header.is_awaited(link) { header.waiter(link) } else { -1 }
  last < end <= @waiters.size
    and (if last >= 0 { @waiters[last].key == key } else { link == layout.head(key) })
    and every at in last + 1..end { @waiters[at].key != key }
}
