// Takes the same steps on a real heap and on the model, and compares the two after each.

import moving_heap { Heap, HeapFull, KeyStrength, Object, Options, Root, Table, Value }
import random
import ./model { Content, Due, Id, Model, ModelTable, Node }

const table_count = 4

// A Pick chooses one of the objects that can be reached, or a root or a table.
type Pick = u8

// A negative one counts back from an object's last field.
type FieldPick = i16
type Width = Int where 0 <= it <= 1100
type Operand = nil | int(i8) | object(Pick)
type Operands = List<Operand> where it.size <= 12

// A limit that a run soon reaches. It has room for the object that `ensure_root` makes.
type TightLimit = Int where 2 <= it <= 80

// The three calls that make an object.
type Allocation = given(List<Content>) | blank(Width) | table(KeyStrength, Width)

fn Allocation.fields(self) -> List<Content> {
  match self {
    :given(fields) => fields
    :blank(width) | :table(_, width) => List.filled(width, Content.nil)
  }
}

type Step =
  | allocate(Operands)
  | allocate_wide(Width, Operands)
  | allocate_blank(Width)
  | allocate_table(KeyStrength, Width)
  | write(Pick, FieldPick, Operand)
  | write_leaf(Pick, FieldPick)
  | set_root(Pick, Pick)
  | release(Pick)
  | hash(Pick)
  | put(Pick, Pick, Operand)
  | remove(Pick, Pick)
  | table_put(Pick, Pick, Operand)
  | table_remove(Pick, Pick)
  | replace_table(Pick, KeyStrength)
  | collect_young
  | collect_all
  | collect_young_or_all
  | pause
  | resume

// `objects` says where each reachable node of the model is in the heap. An object's kind is its id.
// The model's tables start with those in `tables`, and the rest are table objects.
type World {
  options: Options,
  heap: Heap,
  model: Model = Model {},
  roots: List<Root> = [],
  tables: List<Table> = [],
  objects: Map<Id, Object> = Map(),
  hashes_seen: Set<u64> = Set(),
}

fn run(options: Options, steps: [Step]) {
  var world = World { options, heap: Heap(options) }
  for at in 0..table_count { world.add_table(KeyStrength.all[at % 2]) }
  for step in steps {
    world.ensure_root()
    world.take_step(step)
  }
}

// Most steps need a root. If the tables leave no room for its object, they're given up in turn.
fn World.ensure_root(edit self) {
  while @roots.is_empty() {
    @take_step(:allocate([:nil]))
    if @roots.is_empty() {
      @take_step(:replace_table(0, if @model.tables[0].is_weak { :weak } else { :strong }))
    }
  }
}

fn World.take_step(edit self, step: Step) {
  match step {
    :allocate(operands) => @allocate(:given(@contents(operands)))
    :allocate_wide(width, last) => {
      @allocate(:given(List.filled(width, Content.int(-1)) + @contents(last)))
    }
    :allocate_blank(width) => @allocate(:blank(width))
    :allocate_table(keys, width) => @allocate(:table(keys, width))
    :write(object, field, operand) => @write(@picked(object), field, @content(operand))
    :write_leaf(object, field) => @write_leaf(@picked(object), field)
    :set_root(root, object) => {
      at = Int(root) % @roots.size
      @heap.set_root(@roots[at], @object(@picked(object)))
      @model.roots[at] = @picked(object)
    }
    :release(root) => @release(Int(root) % @roots.size)
    :hash(object) => @hash(@picked(object))
    :put(table, key, operand) => {
      at = Int(table) % table_count
      @heap.put(@tables[at], @object(@picked(key)), @value(@content(operand)))
      @model.put(at, @picked(key), @content(operand))
    }
    :remove(table, key) => {
      at = Int(table) % table_count
      removed = @model.tables[at].remove(@picked(key))
      expect @heap.remove(@tables[at], @object(@picked(key))) == removed.map(held => @value(held))
    }
    :table_put(table, key, operand) => if @picked_table(table) is some((at, object)) {
      @heap.table_put(object, @object(@picked(key)), @value(@content(operand)))
      @model.put(at, @picked(key), @content(operand))
    }
    :table_remove(table, key) => if @picked_table(table) is some((at, object)) {
      removed = @model.tables[at].remove(@picked(key))
      expect @heap.table_remove(object, @object(@picked(key))) == removed.map(held => @value(held))
    }
    :replace_table(table, keys) => {
      at = Int(table) % table_count
      @heap.release_table(@tables.remove(at))
      @model.tables.remove(at)
      @add_table(keys)
    }
    :collect_young => {
      expect @heap.collect_young().scope == :young
      @follow_collection([])
      @model.owe_full_if_doubled(@options.young_words)
    }
    :collect_all => {
      expect @heap.collect_all().scope == :full
      @follow_collection([])
    }
    :collect_young_or_all => {
      is_full = @model.has_doubled(@options.young_words)
      expect (@heap.collect_young_or_all().scope == :full) == is_full
      @follow_collection([])
      @model.owe_full_if_doubled(@options.young_words)
    }
    :pause => {
      @heap.pause_collecting()
      @model.pauses += 1
    }
    :resume => if @model.pauses > 0 {
      @heap.resume_collecting()
      @model.pauses -= 1
      if @model.pauses == 0 { @model.owe_full_if_doubled(@options.young_words) }
    }
  }

  @compare()
}

fn World.allocate(edit self, allocation: Allocation) {
  (fields, collections) = (allocation.fields(), @heap.collections)
  (requested_words, max_words) = (1 + fields.size, @options.max_words)
  due = @model.due_before(requested_words, @options.young_words, max_words)
  object = @allocate_in_heap(allocation) catch failure {
    live_words = @model.live_words(fields)
    expect live_words + requested_words > max_words
    expect failure == HeapFull { requested_words, live_words, max_words }
    @follow_allocation(collections, due, fields)
    return
  }

  expect @heap.used_words() <= max_words
  @follow_allocation(collections, due, fields)
  @roots.push(@heap.hold(object))
  is_old = @model.starts_old(requested_words, @options.young_words)
  id = @model.add(Node { fields, is_old })
  @model.roots.push(id)
  if allocation is :table(keys, _) { @model.add_table_to(id, is_weak: keys is :weak) }
}

fn World.allocate_in_heap(edit self, allocation: Allocation) -> Object {
  kind = u16(@model.next_id)
  match allocation {
    :given(fields) => @heap.allocate(fields.map(field => @value(field)), kind)
    :blank(width) => @heap.allocate_blank(width, kind)
    :table(keys, width) => @heap.allocate_table(keys, width, kind)
  }
}

fn World.follow_allocation(edit self, collections_before: Int, due: Due, fields: [Content]) {
  expect @heap.collections == collections_before + Int(due is not :nothing)
  if due is :nothing { return }
  expect (@heap.last_report?.scope == :full) == (due is :full)
  @follow_collection(fields)
}

fn World.write(edit self, id: Id, field: FieldPick, content: Content) {
  field_count = @node(id).fields.size
  if field_count == 0 { return }
  index = Int(field).floor_mod(field_count)
  @heap.set_field(@object(id), index, @value(content))
  @node(id).fields[index] = content
}

// Makes an object that only this field refers to.
fn World.write_leaf(edit self, id: Id, field: FieldPick) {
  (leaf, root_count) = (@model.next_id, @roots.size)
  @allocate(:given([]))
  if @roots.size == root_count { return }
  @compare()
  if @objects.has(id) { @write(id, field, :node(leaf)) }
  @release(root_count)
}

fn World.release(edit self, at: Int) {
  @heap.release(@roots.remove(at))
  @model.roots.remove(at)
}

fn World.hash(edit self, id: Id) {
  hash = @heap.identity_hash(@object(id))
  if @node(id).hash is none {
    expect hash != 0 and not @hashes_seen.has(hash)
    @hashes_seen.add(hash)
    @node(id).hash = hash
  }

  expect @node(id).hash == hash
}

fn World.add_table(edit self, keys: KeyStrength) {
  @tables.push(@heap.new_table(keys))
  @model.tables.insert(@tables.size - 1, ModelTable { is_weak: keys is :weak })
}

fn World.follow_collection(edit self, pending: [Content]) {
  report = @heap.last_report else panic("a collection leaves a report")
  outcome = @model.collect(report.scope is :full, pending)
  expect report.moved_words == outcome.moved_words
  expect report.reserved_words == outcome.reserved_words
  expect report.grown_objects == outcome.grown_objects
  expect report.visited_entries == outcome.visited_entries
  expect report.repaired_entries == outcome.repaired_entries
  expect report.dropped_entries == outcome.dropped_entries
  expect report.freed_tables == outcome.freed_tables
  expect report.moved_words <= report.reserved_words
}

fn World.compare(edit self) {
  expect @heap.used_words() == @model.words()
  expect @heap.is_paused() == (@model.pauses > 0) and @heap.collections == @model.collections
  @objects.clear()
  for at in 0..@roots.size {
    @compare_value(:object(@heap.resolve(@roots[at])), :node(@model.roots[at]))
  }

  for at in 0..table_count {
    count = @heap.entry_count(@tables[at])
    @compare_entries(List.filled_by(count, position => @heap.entry_at(@tables[at], position)), at)
  }

  // Every object finds its own entry in each table, or none if it has none.
  for at, table in @tables {
    for id, object in @objects {
      expect @heap.get(table, object) == @model.tables[at].entries.get(id).map(held => @value(held))
    }
  }

  for table in @model.tables {
    object = @objects.get(table.owner else continue) else continue
    for id, key in @objects {
      expect @heap.table_get(object, key) == table.entries.get(id).map(held => @value(held))
    }
  }
}

// Compares what a Table or a table object lists with the model's table at this position.
fn World.compare_entries(edit self, listed: [(Object, Value)], at: Int) {
  entries = @model.tables[at].entries
  expect listed.size == entries.size
  for position, id in entries.keys() {
    (key, value) = listed[position]
    @compare_value(:object(key), :node(id))
    @compare_value(value, entries.get(id) else panic("the model has no such entry"))
  }
}

fn World.compare_value(edit self, value: Value, content: Content) {
  if content is :node(id) and not @objects.has(id) and value is :object(object) {
    @objects[id] = object
    @compare_object(object, id)
  }

  expect value == @value(content)
}

fn World.compare_object(edit self, object: Object, id: Id) {
  node = @node(id)
  expect @heap.kind(object) == id and @heap.field_count(object) == node.fields.size
  expect @heap.object_words(object) == node.words()
  expect @heap.is_young(object) == not node.is_old
  if node.hash is not none { @hash(id) }
  for index, content in node.fields { @compare_value(@heap.field(object, index), content) }
  expect @heap.is_table(object) == @model.tables.any(table => table.owner == id)
  if @model.tables.find_where(table => table.owner == id) is some(at) {
    expect (@heap.key_strength(object) == :weak) == @model.tables[at].is_weak
    count = @heap.table_entry_count(object)
    @compare_entries(List.filled_by(count, position => @heap.table_entry_at(object, position)), at)
  }
}

// Returns a reachable table object, if there is one, and its position among the model's tables.
fn World.picked_table(self, pick: Pick) -> (Int, Object)? {
  var found = List<(Int, Object)>()
  for at, table in @model.tables {
    if table.owner is some(id) and @objects.has(id) { found.push((at, @object(id))) }
  }

  if found.is_empty() { none } else { found[Int(pick) % found.size] }
}

fn World.picked(self, pick: Pick) -> Id { @objects.keys()[Int(pick) % @objects.size] }

fn World.object(self, id: Id) -> Object { @objects.get(id) else panic("the heap lost an object") }

fn World.node(self, id: Id) -> edit Node { @model.nodes.get(id) else panic("the node is dead") }

fn World.content(self, operand: Operand) -> Content {
  match operand {
    :nil => :nil
    :int(number) => :int(number)
    :object(pick) => :node(@picked(pick))
  }
}

fn World.contents(self, operands: [Operand]) -> List<Content> {
  operands.map(operand => @content(operand))
}

fn World.value(self, content: Content) -> Value {
  match content {
    :nil => :nil
    :int(number) => :int(number)
    :node(id) => :object(@object(id))
  }
}

test "the heap agrees with the model" (young_words: u8, steps: List<Step>) {
  run(Options { young_words }, steps)
}

// Generated lists are short, so these runs reach the collections that the heap starts by itself.
test "the heap agrees with the model over a long run" (seed: u32) {
  var rng = random.new(seed)
  run(Options { young_words: rng.below(24) }, List.filled_by(300, _ => random_step(edit rng)))
}

test "a heap with a limit refuses only what the model's live objects leave no room for" (
  max_words: TightLimit,
  seed: u32,
) {
  var rng = random.new(seed)
  options = Options { young_words: rng.below(24), max_words }
  run(options, List.filled_by(200, _ => random_step(edit rng)))
}

// A limit that allows some early collections, most of which a wide object takes up.
test "the heap agrees with the model when room is short" (young_words: u8, seed: u32) {
  var rng = random.new(seed)
  max_words = rng.between(128, 1100)
  wide = Step.allocate_blank(max_words - rng.between(3, 120))
  run(Options { young_words, max_words }, [wide] + List.filled_by(150, _ => random_step(edit rng)))
}

test "the heap agrees with the model on wide objects, in a large young area" (seed: u32) {
  var rng = random.new(seed)
  run(Options { young_words: rng.below(3000) }, List.filled_by(60, _ => random_wide_step(edit rng)))
}

test "the heap agrees with the model on a mix of fields, tables and table objects" (seed: u32) {
  var rng = random.new(seed)
  options = Options { young_words: rng.below([48, 200][rng.below(2)]) }
  run(options, List.filled_by(250, _ => random_table_object_step(edit rng)))
}

test "a heap with a limit refuses only what live table objects leave no room for" (
  max_words: TightLimit,
  seed: u32,
) {
  var rng = random.new(seed)
  options = Options { young_words: rng.below(24), max_words }
  run(options, List.filled_by(200, _ => random_table_object_step(edit rng)))
}

test "the heap agrees with the model as pauses come and go" (seed: u32) {
  var rng = random.new(seed)
  run(Options { young_words: rng.below(24) }, List.filled_by(200, _ => random_pause_step(edit rng)))
}

test "a paused heap with a limit refuses only what the model's live objects leave no room for" (
  max_words: TightLimit,
  seed: u32,
) {
  var rng = random.new(seed)
  options = Options { young_words: rng.below(24), max_words }
  run(options, List.filled_by(200, _ => random_pause_step(edit rng)))
}

test "the heap agrees with the model on pauses when room is short" (young_words: u8, seed: u32) {
  var rng = random.new(seed)
  max_words = rng.between(128, 600)
  wide = Step.allocate_blank(max_words - rng.between(3, 120))
  steps = [wide] + List.filled_by(150, _ => random_pause_step(edit rng))
  run(Options { young_words, max_words }, steps)
}

// The heap is paused for about half of these.
fn random_pause_step(edit rng: random.Rng) -> Step {
  match rng.below(40) {
    0 => :pause
    1..=2 => :resume
    3 => :collect_young_or_all
    else => random_table_object_step(edit rng)
  }
}

fn random_table_object_step(edit rng: random.Rng) -> Step {
  (first, second) = (u8(rng.below(256)), u8(rng.below(256)))
  match rng.below(20) {
    0..=1 => :allocate_table(KeyStrength.all[rng.below(2)], rng.below(3))
    2..=7 => :table_put(first, second, random_operand(edit rng))
    8 => :table_remove(first, second)
    9..=11 => :release(first)
    12 => :allocate_blank(rng.below(2))
    else => random_step(edit rng)
  }
}

fn random_wide_step(edit rng: random.Rng) -> Step {
  // The collector has a limit at each of these sizes.
  width = [8, 12, 64, 128, 512, 1024][rng.below(6)] + rng.between(-3, 2)
  match rng.below(12) {
    0 => :allocate_blank(width)
    1 => :allocate_wide(width, List.filled_by(2, _ => random_operand(edit rng)))
    2..=4 => :write_leaf(u8(rng.below(256)), i16(rng.between(-3, 2)))
    5 => if rng.below(2) == 0 { :collect_young } else { :collect_all }
    else => random_step(edit rng)
  }
}

fn random_step(edit rng: random.Rng) -> Step {
  (first, second) = (u8(rng.below(256)), u8(rng.below(256)))
  match rng.below(90) {
    0 => :collect_all
    1..=2 => :collect_young
    3..=5 => :set_root(first, second)
    6..=24 => :release(first)
    25..=37 => :write(first, second, random_operand(edit rng))
    38..=47 => :hash(first)
    48..=61 => :put(first, second, random_operand(edit rng))
    62..=66 => :remove(first, second)
    67..=68 => :replace_table(first, KeyStrength.all[rng.below(2)])
    69..=71 => :allocate_blank(rng.below(11))
    else => :allocate(List.filled_by(rng.below(5), _ => random_operand(edit rng)))
  }
}

fn random_operand(edit rng: random.Rng) -> Operand {
  match rng.below(3) {
    0 => :nil
    1 => :int(i8(rng.between(-100, 100)))
    else => :object(u8(rng.below(256)))
  }
}
