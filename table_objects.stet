// Objects that are address tables too. One lasts for as long as it can be reached, as any object
// does, and keeps its entries alive only for that long.

part of moving_heap

// Makes a table object that has no entries, and whose fields are all nil. It takes the same words
// as any object with that many fields. It may collect first.
pub fn Heap.allocate_table(
  edit self,
  keys: KeyStrength = :strong,
  field_count: Size = 0,
  kind: u16 = 0,
) -> Object fails HeapFull {
  object = @allocate_blank(field_count, kind)
  @table_objects.add(object.address, keys)
  object
}

pub fn Heap.is_table(self, object: Object) -> Bool { @key_strength(object) is not none }

// Says whether a table object is strong or weak, or returns none for an ordinary object.
pub fn Heap.key_strength(self, object: Object) -> KeyStrength? {
  @table_objects.tables.keys(try @table_objects.slot_of(@address_of(object)))
}
