// What a collection does to the tables.

part of table_set

spec fn forwarded_entries(entries: [Entry], live: LiveMap) -> [Entry] {
  entries.map(entry => forwarded_entry(entry, live))
}

pub spec fn forwarded_entry(entry: Entry, live: LiveMap) -> Entry {
  key = word.to_address(live.forwarded(word.of_object(entry.key, 0)))
  Entry { key, value: live.forwarded(entry.value) }
}

spec fn dead_keys(entries: [Entry], live: LiveMap) -> [Address] {
  entries
    .map(entry => entry.key)
    .filter(key => key < live.condemned_end and not live.marks().live.has(key))
}
