// Replaces a long hashed list with a slightly longer one, which leaves the old area no room to
// slide, and checks the addresses against README.md's bound on memory.

import moving_heap { Heap, Object, Options, Root }

const young_words = 4096
const most_live = 1_907_813
const highest_address = 4 * most_live + 15 * young_words + 2

fn main() {
  var heap = Heap(Options { young_words })
  root = heap.hold(heap.allocate([]))
  rebuild(edit heap, root, 625_000)
  heap.collect_all()
  rebuild(edit heap, root, 634_375)
  for _ in 0..1000 { check_address(heap.allocate_blank(4687)) }
  if heap.collect_all().moved_words != 1_903_125 { panic("the wrong words were live") }
  check_address(heap.resolve(root))
}

fn rebuild(edit heap: Heap, root: Root, length: Size) {
  heap.set_root(root, heap.allocate([:nil]))
  for _ in 1..length {
    heap.set_root(root, heap.allocate([:object(heap.resolve(root))]))
  }

  var link = heap.resolve(root)
  loop {
    _ = heap.identity_hash(link)
    check_address(link)
    :object(next) = heap.field(link, 0) else break
    link = next
  }
}

fn check_address(object: Object) {
  if object.address > highest_address { panic("an object is past the bound on memory") }
}
