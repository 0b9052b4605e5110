# Notes

## Open questions
None.

## Rules that must always hold
These hold for every object, even one that was made during a pause, and after every allocation, even one that's refused.

1. An object's identity hash never changes, and a live key always finds its own entry in every live table, whether the key moved, or the table, or both. No other object finds that entry, and a new table object never shows a dead one's entries.
2. Only an object that was hashed and then moved grows, by one word, once. No other object pays a word for hashes or tables.
3. A collection has room for all that it moves, growth included, before it moves anything.
4. A repair revisits just the entries whose keys moved, however large the table is.
5. Whatever can still be reached, through any mix of fields, tables and table objects, comes through a collection as it was left, and a full collection frees the rest. A dead table object keeps nothing alive through it. Nor does the root or the table for a piece of work that has returned or failed.
6. An allocation that succeeds never leaves the heap over its limit, and one is refused only when what can still be reached leaves no room. That counts the hidden words that live objects have after a full collection, and no garbage, not even a dead table object. An exact fit is accepted.
7. Garbage never piles up from frame to frame, so long as each frame allocates outside a pause or calls `collect_young_or_all`.
8. An object's address and the value of its hash are the same on every run of one version of the package.
9. A heap never reads or changes anything through a handle from a heap with another id. It panics, and says that another heap is involved, even if either has collected.

## Other rules
- An object that's larger than the young area starts old. Outside a pause, making one runs a full collection if the heap has doubled, but a young one only if table objects and their entries call for it.
- An allocation that would pass `max_words` runs its full collection even if the object could never fit.
- Hashing and collecting are never refused, so hidden words may take the heap past `max_words`. Allocations then fail until enough is released.
- To decide whether a young collection would leave room within `max_words`, an allocation supposes that every young object survives, and that the hashed ones grow.
- Near the limit, a heap that isn't paused collects early, just before new objects take half of the room that the old area leaves. It does that only until there have been `max_words / 128` young collections in a row, even ones that were asked for. It then uses all of the room, and running out brings a full collection, which starts the count again.
- Toward doubling, each entry of either sort of table and each held root counts as one word, both now and at the last full collection. An empty `Table` counts as nothing, and a table object as eight words more than it takes. An allocation counts its new object too.
- A full collection that's owed to the next allocation stays owed even if the heap shrinks meanwhile, as when roots are released. Any full collection settles it.
- `collect_young_or_all` goes by the heap's size when it's called, young garbage included, and not by what's owed. If it runs a young collection, that's just like `collect_young`.
- An entry that's added to a table object counts toward the next collection even if it's been removed since, or was added during a pause. Replacing a value adds none.
- An old object counts as alive until a full collection. Until then, an old weak key keeps its entry, and an old table object keeps its entries alive.
- A table object gives back its entries' memory when it's freed, or once most of them have been removed or dropped. The rest of its memory outside the heap is kept for the next one.
- In a `Report`, a freed table object's entries count as neither visited, repaired nor dropped.
- A table's entries keep their positions as keys move. When one is removed, or its weak key dies, the last entry takes its place.
- A piece of work releases only its own root or table. Any others that it made, and any pause that it began, outlast it.
- All that's made during a pause counts as live toward the memory that a heap keeps, and so does each table object's eight words.
