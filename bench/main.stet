// Times the heap. The argument is how many objects to keep alive, which is a million by default.

import moving_heap { Heap, KeyStrength, Object, Root }
import random

data BadCount {}

BadCount is Shown {
  fn text(self) -> Text { "the argument has to be a positive number of objects" }
}

fn main() {
  count = match Env.args() {
    [] => 1_000_000
    [argument] if argument.to_int() is some(number) and number > 0 => number
    else => fail BadCount {}
  }

  time_allocation(count)
  time_hashes(count)
  for strength in KeyStrength.all { time_table(count, strength) }
  for size in [0, count] { time_young_repairs(size) }
}

fn time_allocation(count: Size) {
  var heap = Heap()
  timed("allocate a pair that dies young", 100 * count, () => {
    for number in 0..100 * count { _ = heap.allocate([:int(number), :nil]) }
  })

  var list = heap.allocate([])
  timed("allocate a pair that lives", count, () => {
    for number in 0..count { list = heap.allocate([:int(number), :object(list)]) }
  })
}

fn time_hashes(count: Size) {
  var heap = Heap()
  keys = make_keys(edit heap, count)
  timed("move an object", count, () => { heap.collect_all() })

  var first_sum = u64(0), later_sum = u64(0)
  timed("hash it", count, () => { first_sum = sum_hashes(edit heap, keys) })
  timed("move it, adding its hidden word", count, () => { heap.collect_all() })
  timed("hash it again", count, () => { later_sum = sum_hashes(edit heap, keys) })
  if first_sum != later_sum { panic("a hash changed") }
}

fn sum_hashes(edit heap: Heap, keys: Root) -> u64 {
  var sum = u64(0)
  for at in 0..heap.field_count(heap.resolve(keys)) {
    sum = sum +% heap.identity_hash(key_at(heap, keys, at))
  }

  sum
}

fn time_table(count: Size, strength: KeyStrength) {
  var heap = Heap()
  keys = make_keys(edit heap, count)
  table = heap.new_table(strength)
  timed("{strength} table: put", count, () => {
    for at in 0..count { heap.put(table, key_at(heap, keys, at), :int(at)) }
  })

  heap.collect_all()
  timed("{strength} table: move a key and repair its entry", count, () => { heap.collect_all() })

  var rng = random.new(1)
  timed("{strength} table: get at random", count, () => {
    for _ in 0..count {
      at = rng.below(count)
      if heap.get(table, key_at(heap, keys, at)) != :int(at) { panic("a key lost its entry") }
    }
  })
}

// Adds a few young keys to a table before each young collection, and then takes them out again.
fn time_young_repairs(old_count: Size) {
  (rounds, batch) = (1000, 100)
  var heap = Heap(), pauses = 0s
  keys = make_keys(edit heap, old_count)
  table = heap.new_table()
  for at in 0..old_count { heap.put(table, key_at(heap, keys, at), :nil) }
  for _ in 0..rounds {
    for _ in 0..batch { heap.put(table, heap.allocate_blank(2), :nil) }
    start = Clock.monotonic()
    report = heap.collect_young()
    pauses += Clock.monotonic() - start
    if report.visited_entries != batch { panic("a repair visited other entries") }
    for _ in 0..batch { heap.remove(table, heap.entry_at(table, old_count).0) }
  }

  print_row("young collection, {batch} new keys among {old_count} old", rounds, pauses)
}

// Returns an array of old objects with two fields each.
fn make_keys(edit heap: Heap, count: Size) -> Root {
  keys = heap.hold(heap.allocate_blank(count))
  for at in 0..count {
    key = heap.allocate_blank(2)
    heap.set_field(heap.resolve(keys), at, :object(key))
  }

  // These take the memory to copy into from the system, so that later ones time just the heap.
  for _ in 0..2 { heap.collect_all() }
  keys
}

fn key_at(heap: Heap, keys: Root, at: Int) -> Object {
  :object(key) = heap.field(heap.resolve(keys), at) else panic("the array holds only objects")
  key
}

fn timed<E>(label: Str, count: Size, work: fn() fails E) fails E {
  start = Clock.monotonic()
  work()
  print_row(label, count, Clock.monotonic() - start)
}

fn print_row(label: Str, count: Size, total: Duration) {
  nanoseconds = total.float_seconds() * 1e9 / F64(count)
  Console.print("{label.pad_end(52)}{nanoseconds.to_fixed(1).pad_start(9)} ns")
}
