// What it takes for each key to find its own entry.

part of address_table

// Whether this is the value of a key's one entry, or none if it has no entry.
pub spec fn AddressTable.has_answer(self, key: Int, answer: Word?) -> Bool {
  (every entry in @entries {
    if entry.key == key { answer == entry.value }
  }) and (answer is none or any entry in @entries { entry.key == key })
}

// Whether one key has this answer, and the other entries are those that there were.
pub spec fn AddressTable.has_changed(self, key: Int, answer: Word?, before: AddressTable) -> Bool {
  @has_answer(key, answer)
    and (every entry in @entries { entry.key == key or before.entries.has(entry) })
    and every entry in before.entries { entry.key == key or @entries.has(entry) }
}

pub spec fn AddressTable.is_valid(self) -> Bool {
  @is_filed_but_for(no_entry) and every pair in @young.pairs() { pair.1 != no_entry }
}

// Whether an entry's key or value is young.
pub spec fn AddressTable.is_young_entry(self, entry: Entry) -> Bool {
  entry.key < @young_end or word.points_below(entry.value, @young_end)
}

// Whether the indexes lead to just the entries that they should, of all but the one at `gap`.
spec fn AddressTable.is_filed_but_for(self, gap: Int) -> Bool {
  @has_sound_index()
    and (every key: Int {
      if @old_index.get(key) is some((number, _)) { number != gap }
    })
    and (every number, entry in @entries {
      if number != gap and entry.key >= @young_end { @is_filed(number) }
    })
    and @has_sound_listings(gap)
}

spec fn AddressTable.has_sound_index(self) -> Bool {
  @old_index.is_valid() and @entries.size <= no_entry and every key: Int {
    if @old_index.get(key) is some((number, _)) {
      key >= @young_end and number < @entries.size and @entries[number].key == key
    }
  }
}

spec fn AddressTable.is_filed(self, number: Int) -> Bool {
  0 <= number < @entries.size
    and @old_index.get(@entries[number].key) is some((filed, value))
    and filed == number
    and value == @entries[number].value
}

spec fn AddressTable.has_sound_listings(self, gap: Int) -> Bool {
  pairs = @young.pairs()
  @young.is_valid()
    and (every at in 0..pairs.size {
      every earlier in 0..at { pairs[earlier].0 != pairs[at].0 }
    })
    and (every at in 0..pairs.size {
      (key, number) = pairs[at]
      number == no_entry
        or number != gap
          and number < @entries.size
          and @entries[number].key == key
          and @is_young_entry(@entries[number])
    })
    and every number, entry in @entries {
      if number != gap and @is_young_entry(entry) {
        any at in 0..pairs.size { pairs[at].1 == number }
      }
    }
}

// Whether the same keys are listed in the same order, and the same ones have been dropped.
spec fn AddressTable.has_listings_of(self, before: AddressTable) -> Bool {
  (pairs, earlier) = (@young.pairs(), before.young.pairs())
  pairs.size == earlier.size and every at in 0..pairs.size {
    pairs[at].0 == earlier[at].0 and (pairs[at].1 == no_entry) == (earlier[at].1 == no_entry)
  }
}
