import moving_heap { Heap, HeapId, Options }

// Says what each step gave, in a load that hashes, repairs, and runs both kinds of collection.
fn answers(id: HeapId) -> List<Text> {
  var heap = Heap(Options { young_words: 16, max_words: 200, id }), lines = List<Text>()
  ring = heap.hold(heap.allocate_blank(20))
  table = heap.new_table(:weak)
  for step in 0..300 {
    object = heap.allocate([:object(heap.resolve(ring)), :int(step)])
    heap.set_field(heap.resolve(ring), step % 20, :object(object))
    heap.put(table, object, :int(step))
    elder = heap.entry_at(table, 0).0
    lines.push("{object.address} {heap.identity_hash(object)} {heap.object_words(object)}")
    lines.push("{elder.address} {heap.identity_hash(elder)} {heap.object_words(elder)}")
    lines.push("{heap.collections} {heap.used_words()} {heap.entry_count(table)}")
    if heap.last_report is some(report) { lines.push("{report}") }
  }

  lines
}

test "a heap's id changes no address, hash, size or report" {
  expect answers(each(0, 7, 65_535)) == answers(0)
}

expect Options {}.id == 0
