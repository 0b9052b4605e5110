// Hands out the slots of a list, and says which are in use without looking at the vacant ones. So a
// collection doesn't pay for roots and tables that were released.

// `slots` has every slot that there has been. The first `used` are in use, and the rest are vacant,
// latest first. `positions` says where each one is in that list.
pub type SlotPool { slots: List<Size>, positions: List<Size>, used: Size }
  where used <= slots.size and positions.size == slots.size
  claim every at, slot in @slots { slot < @positions.size and @positions[slot] == at }
  claim every slot, at in @positions { at < @slots.size and @slots[at] == slot }

pub fn SlotPool.new() -> SlotPool {
  claim every slot: Int { not result.has(slot) }

  SlotPool { slots: [], positions: [], used: 0 }
}

pub fn SlotPool.has(self, slot: Int) -> Bool { @positions.get(slot) is some(at) and at < @used }

pub fn SlotPool.in_use(self) -> [Size] {
  claim every slot in result { @has(slot) }
  claim every slot: Size {
    if @has(slot) { result.has(slot) }
  }

  claim every at, slot in result {
    every earlier in 0..at { result[earlier] != slot }
  }

  @slots[..@used]
}

// Returns a vacant slot, or else the lowest that has never been used.
pub fn SlotPool.acquire(edit self) -> Size {
  claim not (old self).has(result)
  claim every slot: Int { @has(slot) == (slot == result or (old self).has(slot)) }

  if @used == @slots.size {
    @slots.push(@used)
    @positions.push(@used)
  }

  @used += 1
  @slots[@used - 1]
}

pub fn SlotPool.release(edit self, slot: Size) {
  require @has(slot)
  claim every other: Int { @has(other) == (other != slot and (old self).has(other)) }

  (at, last) = (@positions[slot], @used - 1)
  @slots.swap(at, last)
  @positions.swap(slot, @slots[at])
  @used = last
}
