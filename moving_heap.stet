// A heap with a copying collector, whose objects can still be used as table keys.

pub module

import ./core/area { Area }
import ./core/header
import ./core/word { Word }

pub type Address = word.Address
pub type SmallInt = word.SmallInt

// A direct reference to an object. Use it only with the heap that it came from.
pub type Object { pub readonly address: Address }

pub Object is Equal

// What a field holds.
pub type Value = nil | int(SmallInt) | object(Object)

// Sizes are in words of eight bytes.
pub data Options {
  // The size of the young area.
  young_words: Size = 1 << 18,
}

// The young area is at the bottom of memory and ends at young_end. The old area is above that.
pub unique type Heap { memory: List<Word>, young_area: Area, young_end: Address, old_area: Area }

pub fn Heap.new(options: Options = Options {}) -> Heap {
  young_end = word.first_address + options.young_words
  Heap {
    memory: List.filled(young_end, word.nil),
    young_area: Area(word.first_address),
    young_end,
    old_area: Area(young_end),
  }
}

// Makes an object with these fields. The heap stores its kind, and gives that no meaning.
pub fn Heap.allocate(edit self, fields: [Value], kind: u16 = 0) -> Object {
  address = @place(1 + fields.size)
  @memory[address] = header.new(kind, fields.size)
  for index, value in fields { @memory[address + 1 + index] = @encode(value) }
  @object_at(address)
}

// Makes an object whose fields are all nil.
pub fn Heap.allocate_blank(edit self, field_count: Size, kind: u16 = 0) -> Object {
  address = @place(1 + field_count)
  @memory[address] = header.new(kind, field_count)
  @memory[address + 1..address + 1 + field_count].fill(word.nil)
  @object_at(address)
}

// Reads a field. It panics if the object has no such field.
pub fn Heap.field(self, object: Object, index: Int) -> Value {
  @decode(@memory[@field_address(object, index)])
}

// Writes a field. It panics if the object has no such field.
pub fn Heap.set_field(edit self, object: Object, index: Int, value: Value) {
  @memory[@field_address(object, index)] = @encode(value)
}

pub fn Heap.field_count(self, object: Object) -> Size { header.field_count(@header_of(object)) }

pub fn Heap.kind(self, object: Object) -> u16 { header.kind(@header_of(object)) }

// The words that an object takes up: its header and its fields.
pub fn Heap.object_words(self, object: Object) -> Size { header.object_words(@header_of(object)) }

pub fn Heap.is_young(self, object: Object) -> Bool { @address_of(object) < @young_end }

// The words that all objects take up, including garbage that hasn't been collected yet.
pub fn Heap.used_words(self) -> Int { @young_area.used_words() + @old_area.used_words() }

fn Heap.place(edit self, words: Size) -> Address {
  if words <= @young_end - @young_area.top { return @young_area.extend(words) }
  @memory.grow_to(@old_area.top + words, word.nil)
  @old_area.extend(words)
}

fn Heap.object_at(self, address: Address) -> Object { Object { address } }

fn Heap.address_of(self, object: Object) -> Address { object.address }

fn Heap.header_of(self, object: Object) -> Word { @memory[@address_of(object)] }

fn Heap.field_address(self, object: Object, index: Int) -> Int {
  if not 0 <= index < @field_count(object) { panic("the object has no field with that index") }
  object.address + 1 + index
}

fn Heap.encode(self, value: Value) -> Word {
  match value {
    :nil => word.nil
    :int(number) => word.of_int(number)
    :object(object) => word.of_address(@address_of(object))
  }
}

fn Heap.decode(self, stored: Word) -> Value {
  if word.is_int(stored) { return :int(word.to_int(stored)) }
  address = word.to_address(stored)
  if address < word.first_address { :nil } else { :object(@object_at(address)) }
}
