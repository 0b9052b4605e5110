// Runs long random mixes of every call, on heaps that are too large for the model, and compares a
// digest of the answers with the one that the first, untuned version of this package gave, once it
// too had today's rules for doubling.
//
// The digest leaves out where old objects lie, and so the hashes that they're first given there.

import moving_heap { Heap, KeyStrength, Object, Options, Root, Table, Value }
import random
import ../tests/helpers { item }

const steps = 400_000
const table_count = 4

// An object's first field is its id. Its second is the low bits of its hash, once it has one.
const first_free_field = 2

type Run {
  heap: Heap,
  pool: Root,
  tables: List<Table>,
  rng: random.Rng,
  asks_for_young: Bool,
  digest: u64 = 0,
}

fn main() {
  // Each has a digest for a run that asks for young collections, and one for a run that doesn't.
  recorded: List<(Int, Int, u64, u64)> = [
    (7, 50, 0xecac_5e27_1050_4061, 0xf8be_8dc4_05d1_07cf),
    (63, 300, 0xbb4c_40cb_a5e2_1696, 0x12ed_12c1_f36e_42e4),
    (64, 3000, 0xe47b_64f2_d96d_3829, 0xb574_4123_99ab_25f5),
    (1000, 3000, 0x3e5b_e4e6_a677_31f0, 0x8b02_d328_1c56_2873),
    (5000, 40_000, 0xc1a7_6b0f_29d7_52d0, 0x4c2a_1c25_0282_3f44),
    (1 << 18, 100_000, 0xe042_00ad_78d9_4e6c, 0x2e7a_5eb8_9344_d58d),
  ]
  for (young_words, pool_size, asking, not_asking) in recorded {
    options = Options { young_words }
    digests = (digest_of(options, pool_size, true), digest_of(options, pool_size, false))
    if digests != (asking, not_asking) { panic("a run gave other answers") }
  }
}

fn digest_of(options: Options, pool_size: Size, asks_for_young: Bool) -> u64 {
  var heap = Heap(options)
  pool = heap.hold(heap.allocate_blank(pool_size))
  tables = List.filled_by(table_count, at => heap.new_table(KeyStrength.all[at % 2]))
  var run = Run { heap, pool, tables, rng: random.new(pool_size), asks_for_young }
  for slot in 0..pool_size { run.replace_object(slot, id: slot) }
  for step in 0..steps { run.take_step(id: pool_size + step) }
  for at in 0..table_count {
    for position in 0..run.heap.entry_count(run.tables[at]) { run.note_entry(at, position) }
  }

  run.digest
}

fn Run.take_step(edit self, id: Size) {
  (object, at, collections) = (@any_object(), @rng.below(table_count), @heap.collections)
  match @rng.below(100) {
    0..=39 => @replace_object(@any_slot(), id)
    40..=49 => @link(object)
    50..=59 => @hash(object)
    60..=74 => {
      value = @any_value()
      @heap.put(@tables[at], object, value)
    }
    75..=79 => @note_value(@heap.remove(@tables[at], object) else :int(-1))
    80..=89 => @note_value(@heap.get(@tables[at], object) else :int(-1))
    90..=98 => @visit_entry(at)
    else => @do_something_rare(at)
  }

  @note(@heap.used_words())
  if @heap.collections != collections and @heap.last_report is some(report) {
    // That version had no table objects, so its reports didn't say that none were freed.
    for byte in "{report}".replace(", freed_tables: 0", "").bytes { @note(byte) }
  }
}

fn Run.replace_object(edit self, slot: Int, id: Size) {
  free_fields = @rng.below(if @rng.below(500) == 0 { 3000 } else { 12 })
  object = @heap.allocate_blank(first_free_field + free_fields)
  @heap.set_field(object, 0, :int(id))
  for _ in 0..free_fields / 100 { @link(object) }
  @heap.set_field(@heap.resolve(@pool), slot, :object(object))
}

fn Run.link(edit self, object: Object) {
  last = @heap.field_count(object) - 1
  if last < first_free_field { return }
  index = @rng.between(first_free_field, last)
  @note_value(@heap.field(object, index))
  @heap.set_field(object, index, @any_value())
}

fn Run.hash(edit self, object: Object) {
  low_bits = Value.int(Int(u32.wrap(@heap.identity_hash(object))))
  if @heap.field(object, 1) is :nil {
    @heap.set_field(object, 1, low_bits)
    if @heap.is_young(object) { @note_value(low_bits) }
  }

  if @heap.field(object, 1) != low_bits { panic("a hash changed") }
}

fn Run.visit_entry(edit self, at: Int) {
  count = @heap.entry_count(@tables[at])
  if count == 0 { return }
  position = @rng.below(count)
  @note_entry(at, position)
  if @rng.below(2) == 0 {
    @heap.remove(@tables[at], @heap.entry_at(@tables[at], position).0)
  }
}

fn Run.do_something_rare(edit self, at: Int) {
  match @rng.below(200) {
    0 => {
      @heap.release_table(@tables.remove(at))
      @tables.push(@heap.new_table(KeyStrength.all[@rng.below(2)]))
    }
    1..=3 => @heap.collect_all()
    4..=9 if @asks_for_young => @heap.collect_young()
    else => {}
  }
}

fn Run.any_slot(edit self) -> Int { @rng.below(@heap.field_count(@heap.resolve(@pool))) }

fn Run.any_object(edit self) -> Object {
  slot = @any_slot()
  item(@heap, @pool, slot)
}

fn Run.any_value(edit self) -> Value {
  match @rng.below(4) {
    0 => :nil
    1 => :int(@rng.between(-1000, 1000))
    else => @heap.field(@heap.resolve(@pool), @any_slot())
  }
}

fn Run.note_entry(edit self, at: Int, position: Int) {
  (key, value) = @heap.entry_at(@tables[at], position)
  if @heap.get(@tables[at], key) != value { panic("a key lost its entry") }
  @note_value(:object(key))
  @note_value(value)
}

fn Run.note_value(edit self, value: Value) {
  match value {
    :nil => @note(0)
    :int(number) => @note(number)
    :object(object) => {
      @note(@heap.object_words(object))
      :int(id) = @heap.field(object, 0) else panic("an object lost its id")
      @note(id)
    }
  }
}

fn Run.note(edit self, number: Int) {
  @digest = (@digest.rotate_left(5) ^ u64.wrap(number)) *% 0x9e37_79b9_7f4a_7c15
}
