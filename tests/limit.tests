import moving_heap { Heap, HeapFull, Options, Root }

type Step = hold(Words) | discard(Words) | release
type Words = Int where 1 <= it <= 40

test "an allocation fails exactly when the live objects leave no room for it" (
  young_words: Words,
  max_words: u8,
  steps: List<Step>,
) {
  var heap = Heap(Options { young_words, max_words }), held = List<(Root, Int)>()
  for step in steps {
    match step {
      :release => if held.pop() is some((root, _)) { heap.release(root) }
      :hold(words) | :discard(words) => {
        live_words = held.sum(((_, size)) => size)
        object = heap.allocate_blank(words - 1) catch failure {
          expect live_words + words > max_words
          expect failure == HeapFull { requested_words: words, live_words, max_words }
          continue
        }

        expect live_words + words <= heap.used_words() <= max_words
        if step is :hold(_) { held.push((heap.hold(object), words)) }
      }
    }
  }
}

test "a full heap can still hash every object and collect, and recovers as they're released" {
  var heap = Heap(Options { young_words: each(8, 64), max_words: 20 })
  var roots = List.filled_by(20, _ => heap.hold(heap.allocate([])))
  hashes = roots.map(root => heap.identity_hash(heap.resolve(root)))
  expect heap.allocate([]) fails HeapFull { live_words: 40, .. }

  for root in take roots.split_off(9) { heap.release(root) }
  expect heap.allocate([:nil]) succeeds
  expect roots.map(root => heap.identity_hash(heap.resolve(root))) == hashes[..9]
}

test "an absurd size is refused, with a message that names the limit" {
  var heap = Heap(), message = ""
  _ = heap.allocate_blank(1 << 56) catch failure { message = "{failure}" }
  expect message == "can't fit 72057594037927937 words beside 0, as max_words is 35184372088831"
}

test "a refused allocation doesn't keep its fields alive" {
  var heap = Heap(Options { max_words: 10 })
  large = heap.allocate_blank(9)
  expect heap.allocate([:object(large)]) fails HeapFull { live_words: 10, .. }
  expect heap.collect_all().moved_words == 0
}
