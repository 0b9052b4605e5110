import moving_heap { Heap, HeapFull, Options, Root }

type Step = hold(Words) | discard(Words) | release
type Words = Int where 1 <= it <= 40

test "an allocation fails exactly when the live objects leave no room for it" (
  young_words: Words,
  max_words: u8,
  steps: List<Step>,
) {
  var heap = Heap(Options { young_words, max_words }), held = List<(Root, Int)>()
  for step in steps {
    match step {
      :release => if held.pop() is some((root, _)) { heap.release(root) }
      :hold(words) | :discard(words) => {
        live_words = held.sum(((_, size)) => size)
        object = heap.allocate_blank(words - 1) catch failure {
          expect live_words + words > max_words
          expect failure == HeapFull { requested_words: words, live_words, max_words }
          continue
        }

        expect live_words + words <= heap.used_words() <= max_words
        if step is :hold(_) { held.push((heap.hold(object), words)) }
      }
    }
  }
}

test "a full heap can still hash every object and collect, and recovers as they're released" {
  var heap = Heap(Options { young_words: each(8, 64), max_words: 20 })
  var roots = List.filled_by(20, _ => heap.hold(heap.allocate([])))
  hashes = roots.map(root => heap.identity_hash(heap.resolve(root)))
  expect heap.allocate([]) fails HeapFull { live_words: 40, .. }

  for root in take roots.split_off(9) { heap.release(root) }
  expect heap.allocate([:nil]) succeeds
  expect roots.map(root => heap.identity_hash(heap.resolve(root))) == hashes[..9]
}

test "an absurd size is refused, with a message that names the limit" {
  var heap = Heap(), message = ""
  _ = heap.allocate_blank(1 << 56) catch failure { message = "{failure}" }
  expect message == "can't fit 72057594037927937 words beside 0, as max_words is 35184372088831"
}

test "a refused allocation doesn't keep its fields alive" {
  var heap = Heap(Options { max_words: 10 })
  large = heap.allocate_blank(9)
  expect heap.allocate([:object(large)]) fails HeapFull { live_words: 10, .. }
  expect heap.collect_all().moved_words == 0
}

test "an object that takes most of the room that's left still starts young" {
  var heap = Heap(Options { young_words: 500, max_words: 1000 })
  _ = heap.hold(heap.allocate_blank(899))
  object = heap.allocate_blank(each(48, 49, 50, 99))
  expect heap.is_young(object)
}

test "with more than twice the young area to spare, the limit changes no collection" {
  var limited = Heap(Options { young_words: 100, max_words: 1201 })
  var unlimited = Heap(Options { young_words: 100 })
  _ = limited.hold(limited.allocate_blank(999))
  _ = unlimited.hold(unlimited.allocate_blank(999))
  field_count = each(0, 2, 99)
  for _ in 0..3000 {
    hash = limited.identity_hash(limited.allocate_blank(field_count))
    expect unlimited.identity_hash(unlimited.allocate_blank(field_count)) == hash
    expect limited.collections == unlimited.collections
    expect limited.last_report == unlimited.last_report
  }
}
