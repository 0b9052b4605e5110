type Step = put(u8, Content) | remove(u8) | renew(u8) | shrink | collect(Scope, Stride)
type Content = int(u8) | key(u8)
type Stride = Int where 1 <= it <= 4

// Keys stand for objects, and `addresses` says where each one is now.
type Subject {
  young_end: Address,
  top: Address,
  table: AddressTable,
  model: Map<u8, Content> = Map(),
  addresses: List<Address>,
}

fn young_address(young_end: Address, key: Int) -> Address { young_end - 1 - key * key }

fn Subject.take_step(edit self, step: Step) {
  match step {
    :put(key, content) => {
      @table.put(@addresses[key], @word_for(content))
      @model[key] = content
    }
    :remove(key) => {
      removed = @model.swap_remove(key)
      expect @table.remove(@addresses[key]) == removed.map(content => @word_for(content))
    }
    :renew(key) => if not @model.has(key) and not @is_value(key) {
      @addresses[key] = young_address(@young_end, key)
    }
    :shrink => @table.shrink()
    :collect(scope, stride) => @collect(scope, stride)
  }
}

// Only every stride-th key survives, though all the values do.
fn Subject.collect(edit self, scope: Scope, stride: Stride) {
  var targets = Map<Address, Address>(), dead = Set<Address>()
  for key, edit address in @addresses {
    if scope is :young and address >= @young_end { continue }
    if key % stride != 0 and @model.swap_remove(u8(key)) is not none { dead.add(address) }
    @top += 1 + key % 7
    targets[replace(edit address, @top)] = @top
  }

  var moves = [Move { entry: 0, to: 0 }; 5]
  expect @table.drop_dead(scope, key => not dead.has(key), proof_only([])) == dead.size
  moving = @table.entries.count(entry => targets.has(entry.key))
  expect @table.relocate(scope, edit moves, value => relocated(value, targets), proof_only([]))
    == moving
  expect targets.keys().all(address => @table.get(address) is none)
}

fn relocated(value: Word, targets: Map<Address, Address>) -> Word {
  if word.is_int(value) { return value }
  word.moved_to(value, targets.get(word.to_address(value)) else word.to_address(value))
}

fn Subject.is_value(self, key: u8) -> Bool { @model.values().has(:key(key)) }

fn Subject.word_for(self, content: Content) -> Word {
  match content {
    :int(number) => word.of_int(number)
    :key(key) => word.of_object(@addresses[key], key)
  }
}

fn compare_with_map(young_end: Address, initial_size: u8, steps: [Step]) {
  addresses = List.filled_by(256, key => young_address(young_end, key))
  var subject = Subject { young_end, top: young_end, table: AddressTable(young_end), addresses }
  for key in 0..initial_size { subject.take_step(:put(key, :int(key))) }
  for step in steps {
    subject.take_step(step)
    expect subject.table.entries.size == subject.model.size
    for key, address in subject.addresses {
      expected = subject.model.get(u8(key)).map(content => subject.word_for(content))
      expect subject.table.get(address) == expected
    }
  }
}

test "it behaves like a Map whose keys never move" (initial_size: u8, steps: List<Step>) {
  compare_with_map(1 << 17, initial_size, steps)
}

test "keys beyond 32 bits are told apart" (initial_size: u8, steps: List<Step>) {
  compare_with_map((1 << 32) + each(-500, 10_000), initial_size, steps)
}

test "two keys can trade addresses in one collection" {
  var table = AddressTable(1), moves = [Move { entry: 0, to: 0 }; 1]
  for key in 1..=each(2, 3) { table.put(key, word.of_int(key)) }
  targets = Map.of_pairs([(Address(1), Address(2)), (2, 1), (3, 4)])
  _ = table.relocate(:full, edit moves, value => relocated(value, targets), proof_only([]))
  expect table.get(1) == word.of_int(2) and table.get(2) == word.of_int(1)
}

test "a table that has emptied gives up its buckets, so later repairs don't pay for them" {
  var table = AddressTable(1), moves = [Move { entry: 0, to: 0 }; 1]
  for key in 1..=1000 { table.put(key, word.nil) }
  for key in 2..=1000 { _ = table.remove(key) }
  targets = Map.of_pairs([(Address(1), Address(5000))])
  _ = table.relocate(:full, edit moves, value => relocated(value, targets), proof_only([]))
  expect table.old_index.capacity <= 8 and table.get(5000) == word.nil
}

test "a steady turnover of old keys needs no larger index, and loses no entry" {
  var table = AddressTable(1)
  for key in 1..=20_000 {
    table.put(key * key, word.of_int(key))
    oldest = key - 100
    if oldest > 0 { expect table.remove(oldest * oldest) == word.of_int(oldest) }
  }

  expect table.entries.size == 100 and table.old_index.capacity <= 200
}
