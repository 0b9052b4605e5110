// Identity hashes for objects that haven't moved since they were hashed.
//
// An address alone would be a poor hash, since the young area hands out the same few again after
// every collection. So the hash comes from where the object is in all that its area has ever held.

import ./area { Area }
import ./word { Address, Word }

// A number that no other object has. It's what a hidden word holds, so it looks like an integer.
pub fn at(young_area: Area, old_area: Area, address: Address) -> Word {
  claim word.is_int(result)

  is_old = address >= old_area.start
  serial = if is_old { old_area.serial(address) } else { young_area.serial(address) }
  4 * u64(serial) + 2 * u64(is_old) + 1
}

// Only 0 scrambles to 0, so adding 1 leaves that hash free for a table to mark its empty slots.
pub fn hash(identity: Word) -> u64 { scramble(1 + (identity >> 1)) }

// SplitMix64's finalizer. Each step can be undone, so no two objects get the same hash.
fn scramble(number: u64) -> u64 {
  var bits = number
  bits = (bits ^ (bits >> 30)) *% 0xbf58_476d_1ce4_e5b9
  bits = (bits ^ (bits >> 27)) *% 0x94d0_49bb_1331_11eb
  bits ^ (bits >> 31)
}
