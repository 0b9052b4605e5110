// Times the heap under the kind of load that a language runtime gives it. A large array holds the
// live records, and each step makes some garbage, replaces a record and looks another up.
//
// The arguments are how many records to keep and how many steps to run.

import moving_heap { Heap, Object, Root, Table, Value }
import random

// A record's kind says how it's used.
const weak_key: u16 = 1
const strong_key: u16 = 2
const hashed: u16 = 4

data BadArguments {}

BadArguments is Shown {
  fn text(self) -> Text {
    "the arguments have to be positive numbers of records and of steps"
  }
}

type Runtime {
  heap: Heap,
  records: Root,
  weak: Table,
  strong: Table,
  rng: random.Rng = random.new(1),
  found_entries: Int = 0,
  hash_sum: u64 = 0,
}

fn main() {
  (record_count, steps) = match Env.args() {
    [] => (1_000_000, 10_000_000)
    [first, second] => (positive(first.to_int()), positive(second.to_int()))
    else => fail BadArguments {}
  }

  run(record_count, steps)
}

fn run(record_count: Size, steps: Size) {
  var heap = Heap()
  records = heap.hold(heap.allocate_blank(record_count))
  weak = heap.new_table(:weak)
  strong = heap.new_table(:strong)
  var runtime = Runtime { heap, records, weak, strong }
  for step in 0..steps {
    for number in 0..9 { _ = runtime.heap.allocate([:int(step), :int(number)]) }
    if step < record_count {
      runtime.add_record(step, step)
    } else {
      slot = runtime.rng.below(record_count)
      runtime.retire_record(slot)
      runtime.add_record(slot, step)
      runtime.look_up(runtime.rng.below(record_count))
    }
  }

  runtime.print_summary()
}

fn positive(number: Int?) -> Size {
  if number is some(count) and count > 0 { count } else { fail BadArguments {} }
}

fn Runtime.add_record(edit self, slot: Int, step: Size) {
  kind = weak_key * u16(@rng.below(2) == 0)
    + strong_key * u16(@rng.below(5) == 0)
    + hashed * u16(@rng.below(10) == 0)
  var fields = [Value.int(step); 8]
  fields[0] = :object(@heap.allocate([:int(step)]))
  record = @heap.allocate(fields[..2 + @rng.below(7)], kind)
  @heap.set_field(@heap.resolve(@records), slot, :object(record))
  if has(kind, weak_key) { @heap.put(@weak, record, @heap.field(record, 0)) }
  if has(kind, strong_key) { @heap.put(@strong, record, :int(step)) }
  if has(kind, hashed) { @hash_sum = @hash_sum +% @heap.identity_hash(record) }
}

fn Runtime.retire_record(edit self, slot: Int) {
  record = @record_at(slot)
  if has(@heap.kind(record), strong_key) { @heap.remove(@strong, record) }
}

fn Runtime.look_up(edit self, slot: Int) {
  record = @record_at(slot)
  (in_weak, in_strong) = (@heap.get(@weak, record), @heap.get(@strong, record))
  kind = @heap.kind(record)
  if in_weak != entry_if(has(kind, weak_key), @heap.field(record, 0))
      or in_strong != entry_if(has(kind, strong_key), @heap.field(record, 1)) {
    panic("a record found the wrong entry")
  }

  @found_entries += Int(in_weak is not none) + Int(in_strong is not none)
  if has(kind, hashed) { @hash_sum = @hash_sum +% @heap.identity_hash(record) }
}

fn Runtime.record_at(self, slot: Int) -> Object {
  :object(record) = @heap.field(@heap.resolve(@records), slot) else panic("a record was lost")
  record
}

fn Runtime.print_summary(self) {
  Console.print("{@heap.collections} collections, and {@heap.used_words()} words in use")
  Console.print("{@heap.entry_count(@weak)} weak and {@heap.entry_count(@strong)} strong entries")
  Console.print("{@found_entries} entries found, and hashes that add up to {@hash_sum.hex(16)}")
}

fn has(kind: u16, flag: u16) -> Bool { (kind & flag) != 0 }

fn entry_if(is_key: Bool, value: Value) -> Value? {
  if is_key { value } else { none }
}
