// Identity hashes for objects that haven't moved since they were hashed.
//
// An address alone would be a poor hash, since the young area hands out the same few again after
// every collection. So the hash comes from where the object is in all that its area has ever held.

import ./area { Area }
import ./word { Address, Word }

// A number that no other object has. It's what a hidden word holds, so it looks like an integer.
pub fn at(young_area: Area, old_area: Area, address: Address) -> Word {
  claim word.is_int(result) and result == number_at(young_area, old_area, address)

  is_old = address >= old_area.start
  serial = if is_old { old_area.serial(address) } else { young_area.serial(address) }
  4 * u64(serial) + 2 * u64(is_old) + 1
}

pub spec fn number_at(young_area: Area, old_area: Area, address: Int) -> Int {
  if address >= old_area.start {
    4 * (old_area.past_words + address - old_area.start) + 3
  } else {
    4 * (young_area.past_words + address - young_area.start) + 1
  }
}

// Only 0 scrambles to 0, so adding 1 leaves that hash free for a table to mark its empty slots.
pub fn hash(identity: Word) -> u64 {
  claim result != 0

  proof scramble_is_one_to_one(1 + (identity >> 1), 0)
  scramble(1 + (identity >> 1))
}

// Two identities never have the same hash.
pub proof fn hashes_differ(a: Word, b: Word) {
  require word.is_int(a), word.is_int(b), a != b
  claim hash(a) != hash(b)

  scramble_is_one_to_one(1 + (a >> 1), 1 + (b >> 1))
}

// SplitMix64's finalizer.
fn scramble(number: u64) -> u64 {
  first = fold(number, 30) *% 0xbf58_476d_1ce4_e5b9
  fold(fold(first, 27) *% 0x94d0_49bb_1331_11eb, 31)
}

fn fold(bits: u64, shift: Int) -> u64 { bits ^ (bits >> shift) }

proof fn scramble_is_one_to_one(a: u64, b: u64) {
  claim if scramble(a) == scramble(b) { a == b }

  // Unscrambling gives each of them back.
  can_be_undone(a)
  can_be_undone(b)
}

proof fn can_be_undone(number: u64) {
  claim unscramble(scramble(number)) == number

  first = fold(number, 30) *% 0xbf58_476d_1ce4_e5b9
  second = fold(first, 27) *% 0x94d0_49bb_1331_11eb
  steps_can_be_undone(number)
  steps_can_be_undone(first)
  steps_can_be_undone(second)
  steps_can_be_undone(fold(number, 30))
  steps_can_be_undone(fold(first, 27))
}

spec fn unscramble(bits: u64) -> u64 {
  first = unfolded(unfolded(bits, 31) *% 0x3196_42b2_d24d_8ec3, 27)
  unfolded(first *% 0x96de_1b17_3f11_9089, 30)
}

spec fn unfolded(bits: u64, shift: Int) -> u64 {
  require 0 <= shift < 32

  bits ^ (bits >> shift) ^ (bits >> (2 * shift))
}

proof fn steps_can_be_undone(bits: u64) {
  claim unfolded(fold(bits, 27), 27) == bits
  claim unfolded(fold(bits, 30), 30) == bits
  claim unfolded(fold(bits, 31), 31) == bits
  claim (bits *% 0xbf58_476d_1ce4_e5b9) *% 0x96de_1b17_3f11_9089 == bits
  claim (bits *% 0x94d0_49bb_1331_11eb) *% 0x3196_42b2_d24d_8ec3 == bits

  inverse_undoes(bits, 0xbf58_476d_1ce4_e5b9, 0x96de_1b17_3f11_9089)
  inverse_undoes(bits, 0x94d0_49bb_1331_11eb, 0x3196_42b2_d24d_8ec3)
}

proof fn inverse_undoes(bits: u64, factor: u64, inverse: u64) {
  require factor * inverse % (1 << 64) == 1
  claim (bits *% factor) *% inverse == bits
}
