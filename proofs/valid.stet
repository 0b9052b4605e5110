// What always holds of a heap, as long as it's given only its own objects and roots.

part of moving_heap

pub spec fn Heap.is_valid(self) -> Bool {
  @has_sound_areas()
    and @layout.describes(@memory)
    and (every at: Int {
      if @layout.has(at) { @remembers_fields_of(at) }
    })
    and @remembers_only_old_fields()
    and @has_sound_roots()
    and @tables.is_valid()
    and @tables.is_in(@layout)
    and @table_objects.is_valid()
    and @table_objects.is_in(@layout)
    and @has_spent_its_identities()
}

// Whether an Object is one of this heap's. That lasts until the next collection.
pub spec fn Heap.has(self, object: Object) -> Bool { @layout.has(object.address) }

pub spec fn Heap.has_value(self, value: Value) -> Bool {
  if value is :object(object) { @has(object) }
}

// Whether a Root is one of this heap's.
pub spec fn Heap.has_root(self, root: Root) -> Bool { @is_held(root.slot) }

pub spec fn Heap.address_held(self, root: Root) -> Int { word.to_address(peek(@roots, root.slot)) }

spec fn Heap.is_held(self, slot: Int) -> Bool { word.to_address(peek(@roots, slot)) != 0 }

// The objects lie apart in the two areas, and each area's count of its hashed objects is right.
spec fn Heap.has_sound_areas(self) -> Bool {
  @young_area.start == word.first_address
    and @young_area.top <= @young_end <= @old_area.start
    and (@young_end + @marker.live.skew) % 64 == 0
    and @young_limit <= @young_end
    and @tables.young_end == @young_end
    and @table_objects.tables.young_end == @young_end
    and @marker.is_idle()
    and @layout.is_tidy()
    and @layout.is_inside(@young_area, @old_area)
    and @layout.is_counted_by(@young_area)
    and @layout.is_counted_by(@old_area)
}

// The write barrier has listed each field that's flagged, and each old one that refers to a young
// object.
spec fn Heap.remembers_fields_of(self, at: Int) -> Bool {
  every field in at + 1..@layout.fields_end(at) {
    value = peek(@memory, field)
    if word.is_remembered(value) or at >= @young_end and word.points_below(value, @young_end) {
      @remembered_fields.places.has(field)
    }
  }
}

spec fn Heap.remembers_only_old_fields(self) -> Bool {
  every field in @remembered_fields.places { field > @young_end and @layout.is_field(field) }
}

spec fn Heap.has_sound_roots(self) -> Bool {
  (every slot, value in @roots {
    not word.is_int(value)
      and @layout.is_value(value)
      and if word.is_remembered(value) or word.points_below(value, @young_end) {
        @remembered_roots.places.has(slot)
      }
  })
    and (every slot: Size {
      if @is_held(slot) { @root_slots.has(slot) }
    })
    and every value in @new_fields { @can_store(value) }
}

spec fn Heap.can_store(self, value: Word) -> Bool {
  @layout.is_value(value) and not word.is_remembered(value)
}

spec fn is_encoding(stored: Word, value: Value) -> Bool {
  match value {
    :nil => not word.is_int(stored) and word.to_address(stored) == 0
    :int(number) => word.is_int(stored) and word.to_int(stored) == number
    :object(object) => not word.is_int(stored) and word.to_address(stored) == object.address
  }
}

// Each identity that's been given out is from an area's past, or an object has it where it lies.
spec fn Heap.has_spent_its_identities(self) -> Bool {
  every given in @identities {
    area = if given % 4 == 3 { @old_area } else { @young_area }
    at = area.start + given / 4 - area.past_words
    given % 2 == 1 and (at < area.start or at < area.top and @layout.will_grow(at))
  }
}

// The identity that the object at this address has, if it's been asked for its hash.
spec fn Heap.identity_at(self, at: Int) -> Int? {
  head = peek(@memory, at)
  if header.is_unhashed(head) { return none }
  if header.has_hidden_word(head) { return Int(peek(@memory, at + 1 + header.field_count(head))) }
  identity.number_at(@young_area, @old_area, at)
}
