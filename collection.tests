// How large the array of words grows, as collections choose where to put the old area. Any load has
// to keep to README.md's bound of four times what was live, and a steady one to 3.5 times.

test "full collections slide the old area in place, except to get room below it" {
  var heap = Heap(Options { young_words: 64 }), in_place = 0
  root = heap.hold(heap.allocate([]))
  for _ in 0..10_000 {
    heap.set_root(root, heap.allocate([:object(heap.resolve(root))]))
  }

  for _ in 0..30 {
    start = heap.old_area.start
    heap.collect_all()
    in_place += Int(heap.old_area.start < start)
  }

  expect in_place >= 29
}

test "a steady turnover of objects, small or large, needs no more memory" {
  var heap = Heap(Options { young_words: 16 })
  root = heap.hold(heap.allocate([]))
  field_count = each(7, 31)
  for _ in 0..5000 { heap.set_root(root, heap.allocate_blank(field_count)) }
  expect heap.memory.size <= 400
}

// Replaces the objects of an array in turn, and hashes each when it's old. Only one in `stride` is
// replaced, so the rest grow where there's no garbage to slide over. The array has `extras` more
// roots, and is a key in that many tables.
fn check_steady_load(
  young_words: Size,
  count: Size,
  field_count: Size,
  stride: Size,
  extras: Size = 0,
) {
  var heap = Heap(Options { young_words })
  array = heap.hold(heap.allocate_blank(count))
  for _ in 0..extras {
    _ = heap.hold(heap.resolve(array))
    table = heap.new_table()
    heap.put(table, heap.resolve(array), :nil)
  }

  most_live = 1
    + 2 * extras
    + count
    + count * (1 + field_count)
    + count / if stride == 1 { 2 } else { 1 }
  for step in 0..20 * count {
    object = heap.allocate_blank(field_count)
    if step < count or step % stride == 0 {
      heap.set_field(heap.resolve(array), step % count, :object(object))
    }

    if heap.field(heap.resolve(array), (step + count / 2) % count) is :object(elder) {
      _ = heap.identity_hash(elder)
    }
  }

  expect heap.memory.size <= most_live * 7 / 2 + 8 * young_words
}

test "a steady turnover of hashed objects keeps the memory within 3.5 times what's live" {
  check_steady_load(each(16, 100), each(1000, 1400), each(0, 2, 9), each(1, 2))
}

test "a steady load keeps the memory within 3.5 times what's live, counting entries and roots" {
  check_steady_load(16, 1000, each(0, 9), each(1, 2), extras: each(500, 3000))
}

// Makes some garbage and then a list, which lives until the round ends.
type Round {
  garbage_words: Amount = 0,
  plain_links: Amount = 0,
  // These are hashed once the list is whole, so most are old by then.
  hashed_links: Amount = 0,
  is_in_table: Bool = false,
  extra_roots: Amount = 0,
  asks_for_young: Bool = false,
  full_collections: Few = 0,
}

type Amount = Int where 0 <= it <= 6000
type Few = Int where 0 <= it <= 2
type Rounds = List<Round> where it.size <= 5

// Returns what was live, counting each entry and each root as a word.
fn Round.play(self, edit heap: Heap) -> Int {
  for _ in 0..@garbage_words by 4 {
    garbage = heap.hold(heap.allocate_blank(3))
    heap.collect_young()
    heap.release(garbage)
  }

  (list, table) = (heap.hold(heap.allocate([])), heap.new_table())
  for number in 0..@plain_links + @hashed_links {
    link = heap.allocate([:object(heap.resolve(list))])
    heap.set_root(list, link)
    if @is_in_table { heap.put(table, link, :nil) }
    if @asks_for_young and number % 5 == 0 { heap.collect_young() }
  }

  var link = heap.resolve(list)
  for _ in 0..@hashed_links {
    _ = heap.identity_hash(link)
    :object(next) = heap.field(link, 0) else panic("the list was cut short")
    link = next
  }

  roots = List.filled_by(@extra_roots, _ => heap.hold(link))
  for _ in 0..@full_collections { heap.collect_all() }
  live = 2 + 2 * @plain_links + 3 * @hashed_links + heap.entry_count(table) + @extra_roots
  for root in take roots { heap.release(root) }
  heap.release(list)
  heap.release_table(table)
  max(live, if @garbage_words > 0 { 5 } else { 0 })
}

// Checks README.md's bound after each round, and returns the memory's size over the most that
// lived.
fn play_rounds(young_words: Size, rounds: [Round]) -> F64 {
  var heap = Heap(Options { young_words }), most_live = 1
  for round in rounds {
    most_live = max(most_live, round.play(edit heap))
    expect heap.memory.size <= 4 * most_live + 15 * young_words + 2
  }

  F64(heap.memory.size) / F64(most_live)
}

test "the memory stays within 4 times what was live, as lists, entries and roots come and go" (
  young_words: u8,
  rounds: Rounds,
) {
  _ = play_rounds(young_words, rounds)
}

// The heap doubles with garbage, and just enough survivors grow to stop the old area from sliding.
// So it starts again near its top, and the roots let it grow as large again from there.
fn worst_rounds(live: Amount, full_collections: Few) -> List<Round> {
  hashed_links = live / 50
  [
    Round { plain_links: live / 2, full_collections },
    Round {
      garbage_words: live - 2 * hashed_links - 8,
      hashed_links,
      extra_roots: live - 3 * hashed_links,
      full_collections: 1,
    },
    Round { garbage_words: 2 * live },
  ]
}

test "the worst load that's known takes the memory close to 4 times what was live, and no further" {
  (young_words, live) = (each(0, 1, 16), each(2000, 3000))

  // The old area has to begin near the bottom, where one of these leaves it.
  ratios = [1, 2].map(collections => play_rounds(young_words, worst_rounds(live, collections)))
  expect ratios.any(ratio => ratio > 3.9)
}
