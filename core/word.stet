// The format of a word that holds a value, in an object's field, a root or a table.
//
//   bits 63..2   an integer, or else:
//     bits 63..16  an object's address, where 0 means nil
//     bits 15..2   a hint of its kind, so that a runtime can dispatch on it without a cache miss
//   bit 1        set while this word's place is in a remembered set
//   bit 0        set for an integer

pub type Word = u64

// A reference has 48 bits for an address, so every address is below this. The largest young area,
// and two copies of the largest old area with every object grown, fit below it.
pub const address_end = 1 << 48

// A position in the heap's memory, counted in words.
pub type Address = Int where 0 <= it < address_end

// An object's kind, or else large_kind, which means that only its header has room to say.
pub type KindHint = u16 where it <= large_kind

pub const large_kind: u16 = (1 << 14) - 1

// An integer that fits in a word beside the two flags.
pub type SmallInt = Int where -(1 << 61) <= it < 1 << 61

pub const nil: Word = 0

// No object starts below this, so none is mistaken for nil.
pub const first_address = 1

const first_reference: Word = 1 << 16
const int_flag: Word = 1
const remembered_flag: Word = 2

// Lets a claim read a word without showing that it's in range.
pub spec fn peek(words: [Word], at: Int) -> Word { words.get(at) else nil }

pub fn of_int(number: SmallInt) -> Word {
  claim is_int(result) and to_int(result) == number

  (u64.wrap(number) <<% 2) | int_flag
}

pub fn of_object(address: Address, kind: KindHint) -> Word {
  claim not is_int(result) and to_address(result) == address and to_hint(result) == kind
  claim (result < first_reference) == (address < first_address)

  (u64(address) << 16) | (u64(kind) << 2)
}

// A reference for the collector to mark or to move, from a table that knows only the address. Its
// hint isn't the object's kind, so it mustn't reach a field, a root or a caller.
pub fn of_address(address: Address) -> Word { of_object(address, kind: 0) }

// A reference to the same object, once that has moved.
pub fn moved_to(reference: Word, address: Address) -> Word {
  claim to_address(result) == address and to_hint(result) == to_hint(reference)
  claim is_int(result) == is_int(reference) and is_remembered(result) == is_remembered(reference)

  (u64(address) << 16) | (reference & (first_reference - 1))
}

pub fn is_int(word: Word) -> Bool { (word & int_flag) != 0 }

pub fn to_int(word: Word) -> SmallInt { Int.wrap(word) >> 2 }

pub fn to_address(word: Word) -> Address { Int(word >> 16) }

pub fn to_hint(word: Word) -> KindHint { u16.wrap(word) >> 2 }

pub fn hint_of(kind: u16) -> KindHint { min(kind, large_kind) }

// Whether a word refers to an object whose address is below end.
pub fn points_below(word: Word, end: Address) -> Bool {
  not is_int(word) and first_address <= to_address(word) < end
}

// How many words are handled side by side.
pub const row_words = 8

// Has a bit for each word of a row that refers to an object whose address is below end.
pub inline fn lanes_pointing_below(row: [Word], end: Address) -> u64 {
  require row.size == row_words
  claim every lane in 0..64 {
    has_bit(result, lane) == (lane < row_words and points_below(row[lane], end))
  }

  var lanes: u64 = 0
  for lane in 0..row_words {
    invariant every k in 0..64 {
      has_bit(lanes, k) == (k < lane and points_below(row[k], end))
    }

    address = Int(row[lane] >> 16)
    is_below = ((row[lane] & int_flag) == 0) & (address >= first_address) & (address < end)
    lanes |= if is_below { u64(1) << lane } else { 0 }
  }

  lanes
}

// One multiplication would keep evenly spaced addresses evenly spaced, and at some spacings they'd
// all fall in a few buckets. Folding the product and multiplying again breaks that pattern.
pub fn bucket_of(address: Address, bucket_count: Size) -> Int {
  claim 0 <= result < max(bucket_count, 1)

  product = u64(address) *% 0x9e37_79b9_7f4a_7c15
  mixed = (product ^ (product >> 32)) *% 0xbf58_476d_1ce4_e5b9
  Int(mixed.mul_high(u64(bucket_count)))
}

pub fn is_remembered(word: Word) -> Bool { (word & remembered_flag) != 0 }

pub fn with_remembered(word: Word, is_set: Bool) -> Word {
  claim is_remembered(result) == is_set
  claim is_int(result) == is_int(word)
  claim result >> 2 == word >> 2  // The integer or the address is the same.

  if is_set { word | remembered_flag } else { word & ~remembered_flag }
}
