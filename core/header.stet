// The format of an object's first word. The object's fields follow it.
//
//   bits 63..19   the number of fields
//   bits 18..3    the kind, which is the runtime's to choose
//   bits 2..0     a tag, which is the collector's

import ./word { Word }

pub const max_fields = (1 << 45) - 1

pub type FieldCount = Int where 0 <= it <= max_fields

pub fn new(object_kind: u16, fields: FieldCount) -> Word {
  claim kind(result) == object_kind and field_count(result) == fields
  claim object_words(result) == 1 + fields

  (u64(fields) << 19) | (u64(object_kind) << 3)
}

pub fn kind(header: Word) -> u16 { u16.wrap(header >> 3) }

pub fn field_count(header: Word) -> FieldCount { Int(header >> 19) }

// The size of the whole object.
pub fn object_words(header: Word) -> Size { 1 + field_count(header) }
