type Step = put(u8, u8) | remove(u8) | move_every(Stride)
type Stride = Int where 1 <= it <= 4

// Keys stand for objects, and `addresses` says where each one is now.
type Subject {
  table: AddressTable = AddressTable(),
  model: Map<u8, Word> = Map(),
  addresses: List<Address> = List.filled_by(256, key => key * key),
  top: Address = 1 << 16,
}

fn Subject.take_step(edit self, step: Step) {
  match step {
    :put(key, value) => {
      @table.put(@addresses[key], value, false)
      @model[key] = value
    }
    :remove(key) => expect @table.remove(@addresses[key]) == @model.swap_remove(key)
    :move_every(stride) => @move_every(stride)
  }
}

fn Subject.move_every(edit self, stride: Stride) {
  var moves = List<Move>(), vacated = List<Address>()
  for key in 0..256 by stride {
    @top += 1 + key % 7
    from = replace(edit @addresses[key], @top)
    vacated.push(from)
    if @table.entries.find_where(entry => entry.key == from) is some(number) {
      moves.push(Move { entry: u32(number), to: @top })
    }
  }

  @table.repair(moves)
  expect vacated.all(address => @table.get(address) is none)
}

test "it behaves like a Map whose keys never move" (initial_size: u8, steps: List<Step>) {
  var subject = Subject {}
  for key in 0..initial_size { subject.take_step(:put(key, key)) }
  for step in steps {
    subject.take_step(step)
    expect subject.table.entries.size == subject.model.size
    for key, address in subject.addresses {
      expect subject.table.get(address) == subject.model.get(u8(key))
    }
  }
}

test "two keys can trade addresses in one repair" {
  var table = AddressTable()
  for key in 1..=each(2, 3) { table.put(key, u64(key), false) }
  table.repair([Move { entry: 0, to: 2 }, Move { entry: 1, to: 1 }])
  expect table.get(1) == 2 and table.get(2) == 1
}

test "a table that has emptied gives up its buckets, so later repairs don't pay for them" {
  var table = AddressTable()
  for key in 0..1000 { table.put(key, 0, false) }
  for key in 1..1000 { _ = table.remove(key) }
  table.repair([Move { entry: 0, to: 5000 }])
  expect table.buckets.size == min_buckets and table.get(5000) == 0
}
