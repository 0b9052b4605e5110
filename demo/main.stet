// Shows both ways to use a moving object as a key: by its identity hash, and by its raw address.

import moving_heap { Heap, Root }

fn main() {
  show_identity_hash()
  show_address_table()
}

fn show_identity_hash() {
  Console.print("A hashed object grows by a word when it next moves. Others never grow.")
  var heap = Heap()

  // Any allocation may move every object, so each one that's needed later is held in a root.
  hashed = heap.hold(heap.allocate([:int(1), :int(2)]))
  plain = heap.hold(heap.allocate([:int(3), :int(4)]))
  for _ in 0..3 {
    hash = heap.identity_hash(heap.resolve(hashed))
    Console.print("  {hash.hex(16)}: {describe(heap, hashed)}; unhashed: {describe(heap, plain)}")
    heap.collect_all()
  }
}

fn show_address_table() {
  Console.print("A table keyed by address is repaired only where its keys moved.")
  var heap = Heap()
  line_numbers = heap.new_table()
  for line in 1..=100_000 {
    statement = heap.allocate_blank(2)
    heap.put(line_numbers, statement, :int(line))
  }

  heap.collect_young()  // All of those keys are old now.
  newcomer = heap.hold(heap.allocate_blank(2))
  heap.put(line_numbers, heap.resolve(newcomer), :int(100_001))
  Console.print("  a new key: {describe(heap, newcomer)}")

  report = heap.collect_young()
  Console.print("  visited {report.visited_entries} of {heap.entry_count(line_numbers)} entries")
  if heap.get(line_numbers, heap.resolve(newcomer)) is some(:int(line)) {
    Console.print("  the same key: {describe(heap, newcomer)}, and it still finds line {line}")
  }

  heap.release(newcomer)
  heap.release_table(line_numbers)
  heap.collect_all()
  Console.print("  once the root and the table are released, {heap.used_words()} words are in use")
}

fn describe(heap: Heap, root: Root) -> Text {
  object = heap.resolve(root)
  "{heap.object_words(object)} words at {object.address}"
}
