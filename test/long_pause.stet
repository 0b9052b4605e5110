// Builds a list that's far larger than the young area, all in one pause.

import moving_heap { Heap, Value }

const list_length = 5_000_000

fn main() {
  var heap = Heap()
  heap.pause_collecting()
  start = Clock.monotonic()
  var last = heap.allocate([:int(0), :nil])
  for number in 1..list_length { last = heap.allocate([:int(number), :object(last)]) }
  if Clock.monotonic() - start >= 2s { panic("allocating during a pause took too long") }
  root = heap.hold(last)
  heap.resume_collecting()
  if heap.collections != 0 { panic("a paused heap collected") }
  if heap.collect_all().moved_words != 3 * list_length { panic("the wrong words were moved") }

  var rest = Value.object(heap.resolve(root))
  for number in reverse 0..list_length {
    :object(link) = rest else panic("the list was cut short")
    if heap.field(link, 0) != :int(number) { panic("the list is out of order") }
    rest = heap.field(link, 1)
  }

  if rest != :nil { panic("the list doesn't end") }
}
