// The format of an object's first word. The object's fields follow it.
//
//   bits 63..19   the number of fields
//   bits 18..3    the kind, which is the runtime's to choose
//   bits 2..0     a tag, which is the collector's
//
// A collection overwrites the header of an object that it has copied with the copy's address.

import ./word { Address, Word }

pub const max_fields = (1 << 45) - 1

pub type FieldCount = Int where 0 <= it <= max_fields

const tag_mask: Word = 7
const forwarded_tag: Word = 4

pub fn new(object_kind: u16, fields: FieldCount) -> Word {
  claim kind(result) == object_kind and field_count(result) == fields
  claim object_words(result) == 1 + fields and not is_forwarded(result)

  (u64(fields) << 19) | (u64(object_kind) << 3)
}

pub fn kind(header: Word) -> u16 { u16.wrap(header >> 3) }

pub fn field_count(header: Word) -> FieldCount { Int(header >> 19) }

// The size of the whole object.
pub fn object_words(header: Word) -> Size { 1 + field_count(header) }

pub fn forwarded_to(address: Address) -> Word {
  claim is_forwarded(result) and forwarding_address(result) == address

  (u64(address) << 3) | forwarded_tag
}

pub fn is_forwarded(header: Word) -> Bool { (header & tag_mask) == forwarded_tag }

pub fn forwarding_address(header: Word) -> Address { Int(header >> 3) }
