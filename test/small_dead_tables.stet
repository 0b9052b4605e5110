// Makes many small table objects, holds none and never asks for a collection, and checks that the
// process stays small.

import moving_heap { Heap, Options }
import ./process_size

const table_count = 20_000_000

fn main() {
  // The smaller limit comes first, as it's of the whole process.
  for (young_words, most_bytes) in [(1 << 18, 50_000_000), (1 << 22, 400_000_000)] {
    for has_entry in [false, true] { check(Options { young_words }, has_entry, most_bytes) }
  }
}

fn check(options: Options, has_entry: Bool, most_bytes: Int) {
  var heap = Heap(options)
  for number in 0..table_count {
    table = heap.allocate_table()
    if has_entry { heap.table_put(table, table, :nil) }
    if number % 5000 == 0 { process_size.check_below(most_bytes) }
  }
}
