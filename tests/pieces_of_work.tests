// A root or a table for a piece of work keeps nothing alive once that has ended.

import moving_heap { Heap, HeapFull, Options }

// Adds objects to a list and to a table, and returns how many entries that has.
fn run_script(edit heap: Heap, count: Size) -> Size {
  heap.with_table(:strong, (outer, table) => {
    outer.with_root(outer.allocate([:nil]), (inner, list) => {
      for _ in 0..count {
        link = inner.allocate([:object(inner.resolve(list))])
        inner.set_root(list, link)
        inner.put(table, link, :nil)
      }

      inner.entry_count(table)
    })
  })
}

test "a script leaves nothing alive, whether it's refused or returns" {
  var heap = Heap(Options { max_words: 100_000 })
  pair = heap.hold(heap.allocate([:int(1), :int(2)]))
  hash = heap.identity_hash(heap.resolve(pair))
  if each(true, false) {
    expect run_script(edit heap, 100_000) fails HeapFull {
      requested_words: 2,
      live_words: 100_000,
      max_words: 100_000,
    }
  } else {
    expect run_script(edit heap, 10) == 10
  }

  heap.collect_all()
  expect heap.used_words() == 4 and heap.identity_hash(heap.resolve(pair)) == hash
  expect heap.allocate_blank(99_995) succeeds
}

// A piece holds one object, and runs the pieces that follow it inside itself before it ends.
type Piece { holder: Holder, field_count: u8, ending: Ending, catches_inner_failure: Bool }
type Holder = root | strong_table | weak_table
type Ending = returns | is_refused | gives_up
type Pieces = List<Piece> where it.size <= 6
type GaveUp {}

const max_words = 2000

// Returns how many pieces there are. `held_words` is what the pieces around these keep alive.
fn run_pieces(edit heap: Heap, pieces: [Piece], held_words: Int) -> Size fails HeapFull | GaveUp {
  piece = pieces.first() else return 0
  object = heap.allocate_blank(piece.field_count)
  now_held = held_words + heap.object_words(object)
  if piece.holder is :root {
    return heap.with_root(object, (inner, _) => finish_piece(edit inner, pieces, now_held))
  }

  is_weak = piece.holder is :weak_table
  heap.with_table(if is_weak { :weak } else { :strong }, (inner, table) => {
    inner.put(table, object, :nil)
    finish_piece(edit inner, pieces, if is_weak { held_words } else { now_held })
  })
}

fn finish_piece(edit heap: Heap, pieces: [Piece], held_words: Int) -> Size fails HeapFull | GaveUp {
  inner_count = run_pieces(edit heap, pieces[1..], held_words) catch failure {
    expect heap.collect_all().moved_words == held_words
    if not pieces[0].catches_inner_failure { fail failure }
    pieces.size - 1
  }

  expect heap.collect_all().moved_words == held_words
  match pieces[0].ending {
    :returns => {}
    :is_refused => _ = heap.allocate_blank(max_words)
    :gives_up => fail GaveUp {}
  }

  1 + inner_count
}

// How the outermost piece ends. A failure that isn't caught ends each piece around it.
fn ending_of(pieces: [Piece]) -> Ending {
  piece = pieces.first() else return :returns
  inner = ending_of(pieces[1..])
  if inner is :returns or piece.catches_inner_failure { piece.ending } else { inner }
}

test "just the pieces that are under way keep anything alive, however the others ended" (
  young_words: u8,
  is_paused: Bool,
  pieces: Pieces,
) {
  var heap = Heap(Options { young_words, max_words })
  if is_paused { heap.pause_collecting() }
  match ending_of(pieces) {
    :returns => expect run_pieces(edit heap, pieces, 0) == pieces.size
    :is_refused => expect run_pieces(edit heap, pieces, 0) fails HeapFull { max_words: 2000, .. }
    :gives_up => expect run_pieces(edit heap, pieces, 0) fails GaveUp {}
  }

  expect heap.collect_all().moved_words == 0
}

test "a piece of work that's refused leaves its own pause and its other roots in place" {
  var heap = Heap(Options { max_words: 30 })
  expect heap.with_root(heap.allocate([:int(1), :int(2)]), (inner, _) => {
    inner.pause_collecting()
    _ = inner.hold(inner.allocate_blank(4))
    _ = inner.allocate_blank(100)
  }) fails HeapFull { requested_words: 101, live_words: 8, max_words: 30 }

  expect heap.collections == 1 and heap.last_report?.scope == :full and heap.is_paused()
  heap.collect_all()
  expect heap.used_words() == 5
}

test "an object that a piece of work returns is good until the next collection" {
  var heap = Heap()
  pair = heap.with_root(heap.allocate([:int(1), :int(2)]), (inner, root) => {
    inner.collect_all()
    inner.resolve(root)
  })

  expect heap.field(pair, 0) == :int(1) and heap.field(pair, 1) == :int(2)
  expect heap.collections == 1
  heap.collect_all()
  expect heap.used_words() == 0
}
