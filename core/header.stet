// The format of an object's first word. The object's fields follow it, and then its hidden word, if
// it has one.
//
//   bits 63..19   the number of fields
//   bits 18..3    the kind, which is the runtime's to choose
//   bits 2..1     a tag, which says where the object's hash is
//   bit 0         set, as in an integer, so that no header is mistaken for a reference
//
// While a collection marks, it may overwrite a weak key's header with a position in its waitlist.

import ./word { Word }

pub const max_fields = (1 << 45) - 1

pub type FieldCount = Int where 0 <= it <= max_fields

const tag_mask: Word = 7

const unhashed_tag: Word = 1  // Nobody has asked for its hash.
const hashed_tag: Word = 3  // Its hash comes from its address.
const grown_tag: Word = 5  // It was hashed and then moved, so its hash comes from its hidden word.
const awaited_tag: Word = 7

pub fn new(object_kind: u16, fields: FieldCount) -> Word {
  claim kind(result) == object_kind and field_count(result) == fields
  claim object_words(result) == 1 + fields and word.is_int(result) and is_unhashed(result)

  (u64(fields) << 19) | (u64(object_kind) << 3) | unhashed_tag
}

pub fn kind(header: Word) -> u16 { u16.wrap(header >> 3) }

pub fn field_count(header: Word) -> FieldCount { Int(header >> 19) }

// The size of the whole object.
pub fn object_words(header: Word) -> Size { 1 + field_count(header) + Int(has_hidden_word(header)) }

pub fn is_unhashed(header: Word) -> Bool { (header & tag_mask) == unhashed_tag }

pub fn is_hashed_in_place(header: Word) -> Bool { (header & tag_mask) == hashed_tag }

pub fn has_hidden_word(header: Word) -> Bool { (header & tag_mask) == grown_tag }

// Whether this is a real header, whose object keeps its size when it moves.
pub fn is_settled(header: Word) -> Bool {
  claim if word.is_int(header) { result == (is_unhashed(header) or has_hidden_word(header)) }

  (header & 2) == 0
}

// The header of an object once it's been asked for its hash.
pub fn after_hashing(header: Word) -> Word {
  require is_unhashed(header)
  claim is_hashed_in_place(result) and has_same_shape(result, header)
  claim object_words(result) == object_words(header)

  header | hashed_tag
}

// The header of an object's copy.
pub fn after_move(header: Word) -> Word {
  claim if is_hashed_in_place(header) {
    has_hidden_word(result) and object_words(result) == object_words(header) + 1
  } else {
    result == header
  }

  // No later move grows it again.
  claim not is_hashed_in_place(result)
  claim has_same_shape(result, header)

  if is_hashed_in_place(header) { (header & ~tag_mask) | grown_tag } else { header }
}

spec fn has_same_shape(a: Word, b: Word) -> Bool {
  kind(a) == kind(b) and field_count(a) == field_count(b)
}

pub fn awaited_by(position: Size) -> Word {
  claim is_awaited(result) and waiter(result) == position

  (u64(position) << 3) | awaited_tag
}

pub fn is_awaited(header: Word) -> Bool { (header & tag_mask) == awaited_tag }

pub fn waiter(header: Word) -> Int { Int(header >> 3) }
