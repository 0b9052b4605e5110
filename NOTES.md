# Notes

## Open questions
- Does a table keep its keys alive? SPEC.md only speaks of "a live key". Here a table does, unless it's made with weak keys.
- What if there's no room to reserve? SPEC.md gives the heap no size. Here a collection takes more memory from the system, so it's never refused. A limit that the caller sets refuses allocations only, since a heap that couldn't collect could never recover.

## Rules that must always hold
1. An object's identity hash never changes.
2. A live key always finds its own entry, and no other object finds it.
3. Only an object that was hashed and then moved grows, by one word, once. No other object pays a word for hashes or tables.
4. A collection has room for all that it moves, growth included, before it moves anything.
5. A repair revisits just the entries whose keys moved, however large the table is.
6. Whatever I can still reach comes through a collection as I left it, and a full collection frees the rest.
