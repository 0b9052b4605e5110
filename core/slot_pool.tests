type Step = acquire | release(u8)

test "it lists the slots in use, and makes a new one only if none is vacant" (steps: List<Step>) {
  var pool = SlotPool(), in_use = List<Size>(), vacant = List<Size>()
  for step in steps {
    if step is :release(pick) and not in_use.is_empty() {
      slot = in_use.remove(Int(pick) % in_use.size)
      pool.release(slot)
      vacant.push(slot)
    } else {
      slot = vacant.pop() else in_use.size
      expect pool.acquire() == slot
      in_use.push(slot)
    }

    expect pool.in_use().sorted() == in_use.sorted()
  }
}
