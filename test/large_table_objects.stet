// Runs table objects that are large, deeply nested, or very many.

import moving_heap { Heap, KeyStrength, Options, Scope }
import ../tests/helpers { add_key, child, collect, hold_keys, item }

const old_key_count = 1_000_000
const chain_length = 200_000
const owner_count = 500_000

fn main() {
  check_large_table()
  for is_forward in [true, false] {
    for scope in Scope.all { check_chain(is_forward, scope) }
  }

  check_dictionaries()
}

fn check_large_table() {
  var heap = Heap()
  keys = hold_keys(edit heap, old_key_count, spare: 100)
  heap.collect_young()
  table = heap.hold(heap.allocate_table())
  for at in 0..old_key_count {
    heap.table_put(heap.resolve(table), item(heap, keys, at), :int(at))
  }

  first = heap.collect_young()
  if (first.moved_words, first.visited_entries, first.repaired_entries) != (1, 0, 0) {
    panic("moving a table object visited its old entries")
  }

  for at in old_key_count..old_key_count + 100 {
    add_key(edit heap, keys, at)
    heap.table_put(heap.resolve(table), item(heap, keys, at), :int(at))
  }

  second = heap.collect_young()
  if (second.visited_entries, second.repaired_entries) != (100, 100) {
    panic("a young collection didn't visit just the new entries")
  }

  for at in 0..old_key_count + 100 {
    if heap.table_get(heap.resolve(table), item(heap, keys, at)) != :int(at) {
      panic("a key lost its entry")
    }
  }
}

// Each table maps one key to the next table. The whole chain is young if the collection is.
fn check_chain(is_forward: Bool, scope: Scope) {
  var heap = Heap(Options { young_words: 9 * chain_length })
  key = heap.hold(heap.allocate([]))
  first = heap.hold(heap.allocate_table())
  last = heap.hold(heap.resolve(first))
  for number in 1..chain_length {
    table = heap.allocate_table(KeyStrength.all[number % 2])
    if is_forward {
      heap.table_put(heap.resolve(last), heap.resolve(key), :object(table))
      heap.set_root(last, table)
    } else {
      heap.table_put(table, heap.resolve(key), :object(heap.resolve(first)))
      heap.set_root(first, table)
    }
  }

  heap.release(last)
  if heap.collections != 0 { panic("the chain isn't young") }
  start = Clock.monotonic()
  report = collect(edit heap, scope)
  if Clock.monotonic() - start >= 2s { panic("a chain of tables took too long to collect") }
  if report.freed_tables != 0 or report.repaired_entries != chain_length - 1 {
    panic("a chain of tables didn't survive")
  }

  heap.release(first)
  if heap.collect_all().freed_tables != chain_length or heap.used_words() != 1 {
    panic("one collection didn't free a whole chain")
  }
}

// Each object has a dictionary that mentions it.
fn check_dictionaries() {
  var heap = Heap()
  owners = heap.hold(heap.allocate_blank(owner_count))
  for at in 0..owner_count {
    owner = heap.allocate([:object(heap.allocate_table())])
    heap.set_field(heap.resolve(owners), at, :object(owner))
    heap.table_put(child(heap, owner, 0), owner, :int(at))
  }

  heap.release(owners)
  if heap.collect_all().freed_tables != owner_count or heap.used_words() != 0 {
    panic("dictionaries kept their owners alive")
  }
}
