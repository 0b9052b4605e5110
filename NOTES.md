# Notes

## Open questions
None.

## Rules that must always hold
These hold for every object, even one that was made during a pause, and after every allocation, even one that's refused.

1. An object's identity hash never changes, and a live key always finds its own entry in every live table, whether the key moved, or the table, or both. No other object finds that entry, and a new table object never shows a dead one's entries.
2. Only an object that was hashed and then moved grows, by one word, once. No other object pays a word for hashes or tables.
3. A collection has room for all that it moves, growth included, before it moves anything.
4. A repair revisits just the entries whose keys moved, however large the table is.
5. Whatever can still be reached, through any mix of fields, tables and table objects, comes through a collection as it was left, and a full collection frees the rest. A dead table object keeps nothing alive through it. Nor does the root or the table for a piece of work that has returned or failed.
6. An allocation that succeeds never leaves the heap over its limit, and one is refused only when what can still be reached leaves no room. That counts the hidden words that live objects have after a full collection, and no garbage, not even a dead table object. An exact fit is accepted.
7. Garbage never piles up from frame to frame, so long as each frame allocates outside a pause or calls `collect_young_or_all`.
8. An object's address and the value of its hash are the same on every run of one version of the package.
9. A heap never reads or changes anything through a handle from a heap with another id. It panics, and says that another heap is involved, even if either has collected.

## Other rules
- An object that's larger than the young area starts old, and during a pause so does one that doesn't fit in what's left there. Any other becomes old at the first collection that it survives.
- While a heap is paused, an allocation collects only if it would take `used_words` past `max_words`. That's a full collection, even if the object could never fit, and there are no early ones.
- Pauses nest. A new heap isn't paused, and resuming one that isn't paused panics. Pausing and resuming never collect, and no collection ends a pause.
- An early collection counts toward the README's `max_words / 128`, and so does any other young one, even from `collect_young`.
- An allocation runs at most one collection. It's a full one if the heap has roughly doubled since the last full one, or could pass `max_words`. If it would otherwise run a young one, that supposes that every young object survives, and that the hashed ones grow.
- A full collection that's owed to the next allocation stays owed even if the heap shrinks meanwhile, as when roots are released. Any full collection settles it.
- `collect_young_or_all` goes by the heap's size when it's called, young garbage included, and not by what's owed. If it runs a young collection, that's just like `collect_young`.
- Toward doubling, each table entry and each held root counts as one word, both now and at the last full collection. So adding many of them can bring a full collection. That includes the entries of table objects. An empty `Table` counts as nothing, but each table object counts as eight words more than it takes.
- A collection takes the memory that its survivors need from the system, so it's never refused. `max_words` refuses only allocations.
- An allocation or a collection that the system has no memory for ends the program. `HeapFull` comes only from `max_words`, whose default is too large to reach.
- `max_words` counts objects only. Hidden words may take the heap past it, and allocations then fail until enough is released.
- Apart from its tables' entries, the heap keeps the memory that it has taken until it's dropped. That's usually a little over twice the most that was ever live, counting entries, roots and table objects as doubling does, besides the tables. It can reach README.md's bound if a full collection has no room to slide the old area down, as after old objects have been hashed. All that's made during a pause counts as live for this.
- A hash is never 0, and no two objects of a heap ever share one. Hashes are predictable, so they're no use as secrets.
- A table keeps its keys alive, unless it's made with weak keys.
- A weak entry's value lives only while something else keeps its key alive. If the key is old, its entry stays until a full collection.
- A `Root` or a `Table` isn't a heap object.
- A piece of work releases only its own root or table. Any others that it made, and any pause that it began, outlast it.
- A table object keeps its entries alive only while it's alive itself. An old one counts as alive until a full collection.
- A freed table object's entries count as neither visited, repaired nor dropped.
- The collection that new table objects and their entries bring comes even if the next object starts old.
- A table's entries keep their positions as keys move. When one is removed, or its weak key dies, the last entry takes its place.
