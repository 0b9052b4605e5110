// A heap with a moving collector, whose objects can still be used as table keys.
//
// Use each Object, Root and Table only with the heap that made it. A heap with another id panics.

pub module

part collection
part schedule
part table_objects
part tables
part proofs/allocating
part proofs/changing
part proofs/evacuating
part proofs/kept
part proofs/marking
part proofs/table_objects
part proofs/valid

import ./core/address_table { Entry }
import ./core/area { Area }
import ./core/evacuation { Evacuation }
import ./core/header
import ./core/identity
import ./core/live_map
import ./core/marker { Marker }
import ./core/proofs/layout { Layout }
import ./core/remembered { RememberedSet }
import ./core/slot_pool { SlotPool }
import ./core/table_objects { TableObjects }
import ./core/table_set { TableSet }
import ./core/word { Word, peek, row_words }

// How many words ahead of the newest object to load memory.
const prefetch_distance = 128

pub type Address = word.Address
pub type SmallInt = word.SmallInt

// A direct reference to an object, which is good until the next collection. Any allocation may
// collect, so hold an object in a Root if you need it after one. Using a stale Object panics.
pub type Object {
  pub readonly address: Address,
  kind: word.KindHint,
  heap_id: HeapId,
  collections: Int,
}

// The addresses say nothing if the two are from different heaps, or a collection came between them.
pub Object is Equal {
  fn equals(self, other: Self) -> Bool {
    claim @heap_id == other.heap_id

    @check_usable(other.heap_id, other.collections)
    @address == other.address and @kind == other.kind
  }
}

// What a field holds.
pub type Value = nil | int(SmallInt) | object(Object)

// Keeps an object alive, and follows it as it moves, until it's released. Dropping it doesn't
// release it, so use `with_root` where a failure could pass.
pub unique type Root { slot: Size, heap_id: HeapId }

// A number of eight-byte words, up to 256 TB, which is the most that a header can describe.
pub type WordCount = Int where 0 <= it <= header.max_fields

// Tells one heap's objects, roots and tables from another's.
pub type HeapId = Int where 0 <= it <= 65_535

pub data Options {
  // The size of the young area. Once table objects have gained more entries than this since the
  // last collection, the next allocation collects, unless the heap is paused. Each new table object
  // counts as eight entries.
  young_words: WordCount = 1 << 18,
  // An allocation fails if it would take the live objects past this. Hashing and collecting never
  // fail, so hidden words can go past it. It doesn't cover tables, roots or the room for copying.
  max_words: WordCount = header.max_fields,
  // Give each heap its own, since heaps that share an id aren't told apart.
  id: HeapId = 0,
}

// Even after a full collection, the live objects and a new one wouldn't fit in `max_words`.
pub data HeapFull { requested_words: Int, live_words: Int, max_words: Int }

HeapFull is Shown {
  fn text(self) -> Text {
    "can't fit {@requested_words} words beside {@live_words}, as max_words is {@max_words}"
  }
}

// The young area is at the bottom of memory and ends at young_end. The old area is above that.
pub unique type Heap {
  id: HeapId,
  memory: List<Word>,
  young_area: Area,
  young_end: Address,
  // Allocation takes its slow path here, which is short of young_end if max_words is near, or
  // if a collection is due already.
  young_limit: SmallInt = 0,
  old_area: Area,
  max_words: WordCount,
  remembered_fields: RememberedSet = RememberedSet(),
  roots: List<Word> = [],
  remembered_roots: RememberedSet = RememberedSet(),
  root_slots: SlotPool = SlotPool(),
  tables: TableSet,
  table_objects: TableObjects,
  marker: Marker,
  // Where the objects are.
  layout: ProofOnly<Layout> = proof_only(Layout {}),
  // Every identity that an object has been given.
  identities: ProofOnly<List<Word>> = proof_only([]),
  // The fields of the object that's being made, which are roots while room is made for it.
  new_fields: List<Word> = [],
  // The heap's weight just after the last full collection.
  last_weight: Int = 0,
  // How many young collections there have been since then.
  young_collections: Int = 0,
  // Whether the heap has been found to have doubled since then, other than by an allocation.
  owes_full_collection: Bool = false,
  // How many pauses have yet to be resumed.
  pauses: Size = 0,
  // How many collections there have been.
  pub readonly collections: Int = 0,
  // What the latest collection did, even if an allocation started it.
  pub readonly last_report: Report? = none,
}
  // A heap keeps its id.
  claim every pub method { @id == old @id }
  // No call changes max_words, lets the quick path pass it, or forgets a collection that's owed.
  // This claim and the rest leave out `with_root` and `with_table`, since the work that they run
  // can make any calls, each with its own claims.
  claim every pub method except [with_root, with_table] { @has_kept_schedule(old self) }
  // Only pausing and resuming change the count of pauses.
  claim every pub method except [pause_collecting, resume_collecting, with_root, with_table] {
    @pauses == old @pauses
  }
  // The record of the hashes that have been given out is never lost, so none is given twice.
  claim every pub method except [identity_hash, with_root, with_table] {
    @identities == old @identities
  }
  // A Table stays in use until it's released, so no new one can take its slot.
  claim every pub method except [new_table, release_table, with_root, with_table] {
    identical(@tables.pool, old @tables.pool)
  }
  // A valid heap stays valid, and keeps its objects and its roots. The calls that are left out take
  // objects or roots, so each has a claim of its own for when those are this heap's.
  claim every pub method except [
    allocate,
    set_field,
    identity_hash,
    hold,
    set_root,
    release,
    put,
    table_put,
    with_root,
    with_table,
  ] {
    if (old self).is_valid() {
      @is_valid() and @has_kept_objects(old self) and @has_kept_roots(old self)
    }
  }

// Whether any object in a value carries this heap's id. Each call claims that of the handles that
// it's given, so it can't return if one has another id, and of those that it gives out.
spec fn Heap.owns(self, value: Value) -> Bool {
  if value is :object(object) { object.heap_id == @id }
}

pub fn Heap.new(options: Options = Options {}) -> Heap {
  claim result.max_words == options.max_words and result.is_young_limit_safe()
  claim result.is_valid() and result.id == options.id and not result.is_paused()
  claim not result.owes_full_collection

  young_end = word.first_address + options.young_words
  var heap = Heap {
    id: options.id,
    memory: List.filled(young_end, word.nil),
    young_area: Area(word.first_address),
    young_end,
    old_area: Area(young_end),
    max_words: options.max_words,
    tables: TableSet(young_end),
    table_objects: TableObjects(young_end),
    marker: Marker(young_end),
  }

  heap.update_young_limit()
  heap
}

// Makes an object with these fields. The heap stores its kind, and gives that no meaning.
// It may collect first, and the objects in `fields` survive that.
pub inline fn Heap.allocate(edit self, fields: [Value], kind: u16 = 0) -> Object fails HeapFull {
  spec was_valid = (old self).is_valid() and every value in fields { (old self).has_value(value) }

  claim @has_allocated(if succeeds { result } else { none }, 1 + fields.size, was_valid, old self)
  claim if was_valid and succeeds { not @has_table_object_at(result.address) }
  claim every value in fields { @owns(value) }

  // The fields are copied here, as passing them on would make every call store them first.
  if not @has_young_room(1 + fields.size) {
    @new_fields.clear()
    for value in fields { @new_fields.push(encode(value, @id, @collections)) }
    prove if was_valid { @is_valid() }

    // Whether or not that succeeds, it keeps all that the heap had before new_fields was filled.
    spec waiting = self
    object = @allocate_after_making_room(kind)
    proof if was_valid { new_fields_change_nothing_kept(self, waiting, old self) }
    return object
  }

  address = @young_area.extend(1 + fields.size)
  @memory.prefetch(address + prefetch_distance)
  write_object(edit @memory[address..address + 1 + fields.size], fields, kind, @id, @collections)
  @layout = proof_only(@layout.with_head(address, peek(@memory, address)))
  proof if was_valid { placing_keeps_all(self, old self, address) }
  @object_at(address, kind)
}

// Makes an object whose fields are all nil. It may collect first.
pub inline fn Heap.allocate_blank(edit self, field_count: Size, kind: u16 = 0) -> Object
    fails HeapFull {
  spec was_valid = (old self).is_valid()

  claim @has_allocated(if succeeds { result } else { none }, 1 + field_count, was_valid, old self)
  claim if was_valid and succeeds { not @has_table_object_at(result.address) }

  if not @has_young_room(1 + field_count) {
    @make_room(1 + field_count)
    spec with_room = self
    object = @object_at(@place_blank(field_count, kind), kind)
    proof if was_valid { adding_keeps_all(self, with_room, old self) }
    return object
  }

  address = @young_area.extend(1 + field_count)
  @memory.prefetch(address + prefetch_distance)
  @memory[address] = header.new(kind, field_count)
  if field_count <= row_words and address + row_words < @young_end {
    // Clearing a whole row takes no loop. What's past the object isn't in use yet.
    @memory[address + 1..address + 1 + row_words].fill(word.nil)
  } else {
    @memory[address + 1..address + 1 + field_count].fill(word.nil)
  }

  @layout = proof_only(@layout.with_head(address, peek(@memory, address)))
  proof if was_valid { placing_keeps_all(self, old self, address) }
  @object_at(address, kind)
}

// Reads a field. It panics if the object has no such field.
pub inline fn Heap.field(self, object: Object, index: Int) -> Value {
  claim object.heap_id == @id and @owns(result)
  claim if @is_valid() and @has(object) {
    @has_field(object.address, index, result) and @has_value(result)
  }

  @decode(@memory[@field_address(object, index)])
}

// Writes a field. It panics if the object has no such field.
pub inline fn Heap.set_field(edit self, object: Object, index: Int, value: Value) {
  claim object.heap_id == @id and @owns(value)
  claim if (old self).is_valid() and (old self).has(object) and (old self).has_value(value) {
    @is_valid()
      and @has_kept_hashes(old self)
      and @has_kept_roots(old self)
      and @has_kept_entries(old self)
      and @has_kept_table_objects(old self)
  }

  claim if (old self).is_valid() and (old self).has(object) {
    @has_field(object.address, index, value)
  }

  @store_field(@field_address(object, index), encode(value, @id, @collections))
}

pub fn Heap.field_count(self, object: Object) -> Size {
  claim object.heap_id == @id

  header.field_count(@header_of(object))
}

pub fn Heap.kind(self, object: Object) -> u16 {
  claim object.heap_id == @id

  object.check_usable(@id, @collections)
  if object.kind == word.large_kind { header.kind(@header_of(object)) } else { object.kind }
}

// The words that an object takes up: its header, its fields and any hidden word.
pub fn Heap.object_words(self, object: Object) -> Size {
  claim object.heap_id == @id

  header.object_words(@header_of(object))
}

pub fn Heap.is_young(self, object: Object) -> Bool {
  claim object.heap_id == @id

  @address_of(object) < @young_end
}

// The words that all objects take up, including garbage that hasn't been collected yet.
pub fn Heap.used_words(self) -> Int { @young_area.used_words() + @old_area.used_words() }

// Returns a hash that stays the same for the object's whole life, that no other object of this heap
// ever has, and that isn't 0. This never collects. The object gains a word when it next moves.
pub fn Heap.identity_hash(edit self, object: Object) -> u64 {
  claim never allocates
  claim object.heap_id == @id
  claim @used_words() == (old self).used_words() and @collections == old @collections
  claim @hash_given(object) == result
  claim if (old self).hash_given(object) is some(earlier) { result == earlier }
  claim result != 0 and (old @identities).is_prefix_of(@identities)
  claim if (old self).is_valid() and (old self).has(object) {
    @is_valid() and @has_only_hashed(object.address, old self)
  }

  // A new hash differs from all that were given before, even to objects that have died.
  claim if (old self).is_valid()
      and (old self).has(object)
      and (old self).hash_given(object) is none {
    @hashes_given() == (old self).hashes_given() + [result]
      and not (old self).hashes_given().has(result)
  }

  head = @header_of(object)
  if header.has_hidden_word(head) {
    return identity.hash(@memory[object.address + header.object_words(head) - 1])
  }

  if header.is_unhashed(head) {
    @memory[object.address] = header.after_hashing(head)
    if @is_young(object) { @young_area.note_hashed() } else { @old_area.note_hashed() }
    @layout = proof_only(@layout.with_head(object.address, peek(@memory, object.address)))
    spec given = identity.number_at(@young_area, @old_area, object.address)
    @identities = proof_only(@identities + [u64.of(given) else 0])
    proof if (old self).is_valid() and (old self).has(object) {
      hashing_keeps_valid(self, old self, object.address)
    }
  }

  identity.hash(identity.at(@young_area, @old_area, object.address))
}

// The hash that an object has been given, if it's been asked for one.
pub spec fn Heap.hash_given(self, object: Object) -> u64? {
  identity.hash(try u64.of(try @identity_at(object.address)))
}

// Every hash that this heap has given out.
pub spec fn Heap.hashes_given(self) -> [u64] { @identities.map(given => identity.hash(given)) }

// Returns a new root for an object. It never collects.
pub fn Heap.hold(edit self, object: Object) -> Root {
  claim object.heap_id == @id and result.heap_id == @id
  claim if (old self).is_valid() and (old self).has(object) {
    @is_valid()
      and @has_set_root(result.slot, object.address, old self)
      and not (old self).has_root(result)
  }

  slot = @root_slots.acquire()
  @roots.grow_to(slot + 1, word.nil)
  root = Root { slot, heap_id: @id }
  @store_root(root, encode(:object(object), @id, @collections))
  root
}

// Returns a root's object, wherever that is now.
pub fn Heap.resolve(self, root: Root) -> Object {
  claim root.heap_id == @id and result.heap_id == @id
  claim result.address == @address_held(root)
  claim if @is_valid() and @has_root(root) { @has(result) }

  @object_of(@roots[root.slot_in(@id)])
}

// Makes a root hold another object.
pub fn Heap.set_root(edit self, root: Root, object: Object) {
  claim root.heap_id == @id and object.heap_id == @id
  claim if (old self).is_valid() and (old self).has_root(root) and (old self).has(object) {
    @is_valid() and @has_set_root(root.slot, object.address, old self)
  }

  @store_root(root, encode(:object(object), @id, @collections))
}

// Gives up a root, and returns its object.
pub fn Heap.release(edit self, take root: Root) -> ignorable Object {
  claim root.heap_id == @id and result.heap_id == @id
  claim if (old self).is_valid() and (old self).has_root(root) {
    @is_valid() and @has_set_root(root.slot, 0, old self) and @has(result)
  }

  object = @resolve(root)
  @store_root(root, word.nil)
  @root_slots.release(root.slot)
  object
}

// Holds an object for one piece of work, which is given this heap and the root. The root is
// released whether the work returns or fails. Neither holding nor releasing collects.
pub fn Heap.with_root<T: Owned, E>(
  edit self,
  object: Object,
  work: fn(edit Heap, Root) -> T fails E,
) -> T fails E {
  claim object.heap_id == old @id
  claim Heap.hold(object: object) called except [work]
  claim after Heap.hold returned held { Heap.release(root: held) returned _ } except [work]

  root = @hold(object)
  outcome = work(edit self, root) catch failure {
    @release(root)
    fail failure
  }

  @release(root)
  outcome
}

// Runs any collection that's due before an object of this many words is made, and fails if the
// object then doesn't fit in max_words. An allocation comes here whenever its quick path is closed:
// because the young area is full, max_words is near, or a collection is due for another reason.
fn Heap.make_room(edit self, words: Int) {
  claim if (old self).is_valid() { @is_valid() and @has_kept_all(old self) }
  claim @new_fields.size == old @new_fields.size
  claim if (old self).is_paused_with_room(words) { succeeds and identical(self, old self) }

  proof if @is_valid() { keeps_itself(self) }
  scope = @collection_due(words) else return
  _ = @collect(scope)
  if @used_words() + words > @max_words {
    fail HeapFull { requested_words: words, live_words: @used_words(), max_words: @max_words }
  }
}

// Makes an object out of new_fields.
fn Heap.allocate_after_making_room(edit self, kind: u16) -> Object {
  spec was_valid = (old self).is_valid()
  spec words = 1 + old @new_fields.size

  claim @has_allocated(if succeeds { result } else { none }, words, was_valid, old self)
  claim if was_valid and succeeds { not @has_table_object_at(result.address) }
  claim if succeeds { @used_words() <= @max_words }
  claim @has_kept_schedule(old self)

  field_count = @new_fields.size
  @make_room(1 + field_count) catch failure {
    @new_fields.clear()
    fail failure
  }

  spec with_room = self
  address = @place_blank(field_count, kind)
  for index, stored in @new_fields.take() {
    invariant if was_valid { @is_valid() and @has_only_added(with_room) }

    @store_field(address + 1 + index, stored)
  }

  proof if was_valid { adding_keeps_all(self, with_room, old self) }
  @object_at(address, kind)
}

// Puts an object in the young area, or in the old area if it doesn't fit there. It's inline
// since a paused heap whose young area is full comes here for every object.
inline fn Heap.place_blank(edit self, field_count: Size, kind: u16) -> Address {
  claim if (old self).is_valid() {
    @is_valid()
      and @has_only_added(old self)
      and @layout.has(result)
      and not (old @layout).has(result)
  }

  claim header.is_unhashed(@layout.head(result))
    and header.field_count(@layout.head(result)) == field_count

  words = 1 + field_count

  // This may pass young_limit, since `make_room` has already found room within max_words.
  address = if @young_area.top + words <= @young_end {
    @young_area.extend(words)
  } else {
    @extend_old_area(words)
  }

  @memory[address] = header.new(kind, field_count)

  // This is needed even if the fields are about to be written, since the write barrier would
  // mistake bits that earlier objects left here for its own flags.
  @memory[address + 1..address + words].fill(word.nil)
  @layout = proof_only(@layout.with_head(address, peek(@memory, address)))
  proof if (old self).is_valid() { placing_keeps_all(self, old self, address) }
  address
}

fn Heap.extend_old_area(edit self, words: Size) -> Address {
  @memory.grow_to(@old_area.top + words, word.nil)
  address = @old_area.extend(words)
  @update_young_limit()
  address
}

fn Heap.store_field(edit self, at: Size, stored: Word) {
  spec is_sound =
    (old self).is_valid() and (old @layout).is_field(at) and (old self).can_store(stored)

  claim if is_sound {
    @is_valid() and @has_stored(at, old self) and @has_identities_of(old self)
  }

  if at < @young_end {
    @memory[at] = stored
  } else {
    @remembered_fields.store(edit @memory, at, stored, word.points_below(stored, @young_end))
  }

  proof if is_sound { storing_keeps_valid(self, old self, at) }
}

fn Heap.store_root(edit self, root: Root, stored: Word) {
  slot = root.slot_in(@id)
  @remembered_roots.store(edit @roots, slot, stored, word.points_below(stored, @young_end))
}

fn Heap.object_at(self, address: Address, kind: u16) -> Object {
  Object { address, kind: word.hint_of(kind), heap_id: @id, collections: @collections }
}

fn Heap.object_of(self, reference: Word) -> Object {
  @object_at(word.to_address(reference), word.to_hint(reference))
}

fn check_same_heap(id: HeapId, other_id: HeapId) {
  if id != other_id { panic("an Object, Root or Table of another heap was used") }
}

fn Root.slot_in(self, heap_id: HeapId) -> Size {
  check_same_heap(@heap_id, heap_id)
  @slot
}

// The id comes first, as another heap's count of collections says nothing about staleness.
fn Object.check_usable(self, heap_id: HeapId, collections: Int) {
  check_same_heap(@heap_id, heap_id)
  if @collections != collections { panic("an Object was used after a collection") }
}

fn Heap.address_of(self, object: Object) -> Address {
  object.check_usable(@id, @collections)
  object.address
}

fn Heap.header_of(self, object: Object) -> Word { @memory[@address_of(object)] }

fn Heap.field_address(self, object: Object, index: Int) -> Int {
  if not 0 <= index < @field_count(object) { panic("the object has no field with that index") }
  object.address + 1 + index
}

inline fn write_object(
  edit words: [Word],
  fields: [Value],
  kind: u16,
  heap_id: HeapId,
  collections: Int,
) {
  require words.size == 1 + fields.size
  claim header.is_unhashed(words[0]) and header.field_count(words[0]) == fields.size
  claim every index, value in fields {
    is_encoding(words[1 + index], value) and not word.is_remembered(words[1 + index])
  }

  words[0] = header.new(kind, fields.size)
  for index, value in fields { words[1 + index] = encode(value, heap_id, collections) }
}

fn encode(value: Value, heap_id: HeapId, collections: Int) -> Word {
  claim is_encoding(result, value) and not word.is_remembered(result)

  match value {
    :nil => word.nil
    :int(number) => word.of_int(number)
    :object(object) => {
      object.check_usable(heap_id, collections)
      word.of_object(object.address, object.kind)
    }
  }
}

fn Heap.decode(self, stored: Word) -> Value {
  if word.is_int(stored) { return :int(word.to_int(stored)) }
  if word.to_address(stored) < word.first_address { :nil } else { :object(@object_of(stored)) }
}
