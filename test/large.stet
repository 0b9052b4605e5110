// Runs both remedies on a million keys, which die and are replaced at random while the heap
// collects by itself.

import moving_heap { Heap, Root, Table }
import random
import ../tests/helpers { item }

const key_count = 1_000_000

// Each key is in the table, with its position as its value. Those at even positions are hashed too.
type World { heap: Heap, keys: Root, table: Table, hashes: List<u64> }

fn main() {
  var heap = Heap(), rng = random.new(1)
  keys = heap.hold(heap.allocate_blank(key_count))
  table = heap.new_table(:weak)
  var world = World { heap, keys, table, hashes: List.filled(key_count, u64(0)) }
  for at in 0..key_count { world.replace_key(at) }
  for _ in 0..3 * key_count {
    world.replace_key(rng.below(key_count))
    world.check_key(rng.below(key_count))
  }

  world.heap.collect_all()
  for at in 0..key_count { world.check_key(at) }
  if world.heap.entry_count(world.table) != key_count { panic("a dead key kept its entry") }

  (array_words, key_words, hidden_words) = (1 + key_count, 2 * key_count, key_count / 2)
  if world.heap.used_words() != array_words + key_words + hidden_words {
    panic("the wrong objects grew")
  }
}

fn World.replace_key(edit self, at: Int) {
  key = @heap.allocate([:int(at)])
  @heap.set_field(@heap.resolve(@keys), at, :object(key))
  @heap.put(@table, key, :int(at))
  if at % 2 == 0 { @hashes[at] = @heap.identity_hash(key) }
}

fn World.check_key(edit self, at: Int) {
  key = item(@heap, @keys, at)
  if @heap.field(key, 0) != :int(at) { panic("a key's field changed") }
  if @heap.get(@table, key) != :int(at) { panic("a key lost its entry") }
  if at % 2 == 0 and @heap.identity_hash(key) != @hashes[at] { panic("a hash changed") }
}
