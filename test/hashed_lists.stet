// Builds and drops long lists of hashed objects under a word limit that each list fits in, so no
// allocation may be refused.

import moving_heap { Heap, Options, WordCount }
import ../tests/helpers { child }

// A header, two fields and a hidden word.
const link_words = 4

fn main() {
  run_rounds(max_words: 1_000_000, length: 100_000, rounds: 30)
  for max_words in [300_000, 1_000_000, 2_000_000] {
    for percent in 10..=80 by 10 {
      run_rounds(max_words, length: max_words * percent / 100 / link_words, rounds: 12)
    }
  }
}

fn run_rounds(max_words: WordCount, length: Size, rounds: Size) {
  var heap = Heap(Options { max_words })
  for _ in 0..rounds {
    newest = heap.hold(heap.allocate([]))
    var hashes = List<u64>()
    for number in 0..length {
      link = heap.allocate([:int(number), :object(heap.resolve(newest))])
      if heap.used_words() > max_words { panic("an allocation left the heap over its limit") }
      hashes.push(heap.identity_hash(link))
      heap.set_root(newest, link)
    }

    var link = heap.release(newest)
    for number, hash in reverse hashes {
      if heap.field(link, 0) != :int(number) { panic("a link's number changed") }
      if heap.identity_hash(link) != hash { panic("a hash changed") }
      link = child(heap, link, 1)
    }

    if heap.field_count(link) != 0 { panic("the list doesn't end where it began") }
  }
}
