# moving_heap
A heap with a generational moving collector, for runtimes that need objects as table keys even though their addresses keep changing. It offers two remedies:

- **Identity hashes.** An object that's asked for its hash gains one hidden word when it next moves, and keeps its hash there. Use these in tables of your own.
- **Address tables.** These are keyed by raw address, so their keys never grow. Each collection hands a table the list of its entries whose keys moved, and it refiles just those. Keys can be strong or weak. A table can be an object too, and then it dies like one.

Any other object costs a header word and a word for each field.

## Using it
Add it with `stet add PATH/TO/THIS/FOLDER gc/moving_heap`.

```stet
import gc/moving_heap { Heap }

fn main() {
  var heap = Heap()
  table = heap.new_table()
  root = heap.hold(heap.allocate([:int(1), :nil]))
  hash = heap.identity_hash(heap.resolve(root))
  heap.put(table, heap.resolve(root), :int(42))

  heap.collect_young()
  moved = heap.resolve(root)
  Console.print("same hash: {heap.identity_hash(moved) == hash}")
  Console.print("same entry: {heap.get(table, moved) == :int(42)}")
}
```

**An `Object` is only good until the next collection, and any allocation may collect.** Hold what you need in a `Root`, and resolve it after you allocate. Passing a stale `Object` to the heap panics, as does comparing it with a newer one, and a tiny `young_words` brings such mistakes out early.

**Give each heap its own `id`,** from 0 to 65,535. A heap panics if it's given an `Object`, `Root` or `Table` from a heap with another id, as does comparing objects from the two. Heaps that share an id aren't told apart, and the default is 0, so mixing up their handles can silently overwrite an object.

Addresses and hashes are the same on every run, whatever the id. They may differ in another version of this package.

| To | Call |
|-|-|
| Make a heap | `Heap()`, or `Heap(Options { young_words, max_words, id })` |
| Make an object | `allocate(fields, kind)`, `allocate_blank(field_count, kind)` or `allocate_table(keys, field_count, kind)`, which fail with `HeapFull` at `max_words` |
| Use an object | `field`, `set_field`, `field_count`, `kind`, `identity_hash`. A field holds nil, a 62-bit integer or an object |
| Keep one alive | `hold`, `resolve`, `set_root`, `release`, or `with_root` for one piece of work |
| Use an address table | `new_table(:strong)` or `new_table(:weak)`, `get`, `put`, `remove`, `entry_count`, `entry_at`, `release_table`, or `with_table` for one piece of work |
| Use a table object | `table_get`, `table_put`, `table_remove`, `table_entry_count`, `table_entry_at`. Ask any object `is_table` or `key_strength` |
| Collect now | `collect_young`, `collect_all` or `collect_young_or_all`, which report what they reserved, moved, grew and repaired, and how many table objects they freed |
| Put off collections | `pause_collecting`, `resume_collecting`, `is_paused` |
| Look inside | `used_words`, `object_words`, `is_young`, `collections`, `last_report` |

demo/main.stet shows both remedies. Build it with `stet build demo/main.stet -o tmp/demo`.

## Limiting a heap
An allocation fails with `HeapFull` if the live objects leave no room for it within `max_words`.

**A `Root` or a `Table` that's dropped without being released keeps its objects alive for good,** and the compiler doesn't warn of it. That's what happens when a failure passes up through a function that holds one, and it can leave the heap full. So wherever work may fail, use `with_root` and `with_table`, which release theirs whether the work returns or fails.

```stet
import gc/moving_heap { Heap, Options }

// Builds a list, and numbers its links in a table.
fn run_script(edit heap: Heap, length: Size) -> Size {
  heap.with_table(:strong, (outer, numbers) => {
    outer.with_root(outer.allocate([:nil]), (inner, list) => {
      for number in 0..length {
        link = inner.allocate([:object(inner.resolve(list))])
        inner.set_root(list, link)
        inner.put(numbers, link, :int(number))
      }

      inner.entry_count(numbers)
    })
  })
}

fn main() {
  var heap = Heap(Options { max_words: 100_000 })
  _ = run_script(edit heap, 1_000_000) catch failure { Console.print("abandoned: {failure}") }
  heap.collect_all()
  Console.print("{heap.used_words()} words in use")
}
```

The work is handed the same heap under a new name, as its closure can't use the outer one. It only borrows the root or the table, so it can't release or keep it. Its result or its failure goes to the caller. Neither call collects, so an `Object` that the work returns is good until the next collection.

## Which sort of table
**Use a table object for a script's own dictionaries and weak maps,** and whenever you can't know when a table is finished with. It's an `Object`, so it can go in a field or in any table, be held or hashed, and go stale. It keeps its entries alive only while it's alive itself, and it's never released by hand.

**Use a `Table` for the runtime's own bookkeeping,** such as a table of line numbers. Its handle never goes stale, making one never collects, and its calls skip a lookup. It keeps its entries alive until you release it, so a strong one that mentions its owner keeps that alive too.

```stet
import gc/moving_heap { Heap }

fn main() {
  var heap = Heap()
  dictionary = heap.allocate_table(:strong)
  owner = heap.hold(heap.allocate([:object(dictionary)]))

  // That allocation may have moved the dictionary, so find it again.
  :object(table) = heap.field(heap.resolve(owner), 0) else panic("the field holds an object")
  heap.table_put(table, heap.resolve(owner), :int(42))

  heap.release(owner)
  report = heap.collect_all()
  Console.print("{report.freed_tables} table freed, and {heap.used_words()} words in use")
}
```

A table object takes the same words as any object with as many fields. Its entries are outside the heap, so `max_words` and `used_words` don't count them. Even an empty one takes about 400 bytes there, which is kept for the next one when it dies. The memory of its entries is given back then, or once most of them have been removed or dropped.

**Once more than `young_words` entries have been added to table objects since the last collection, the next allocation collects,** unless the heap is paused. Each new table object counts as eight entries. That keeps dead tables from piling up, even empty ones. An entry counts even if it's been removed since, and replacing a value adds none.

## Putting off collections
Pause the heap for a short stretch, such as drawing a frame, in which you'd rather use more memory than wait.

```stet
import gc/moving_heap { Heap }

fn main() {
  var heap = Heap()
  for frame in 0..3 {
    heap.pause_collecting()
    for number in 0..10_000 { _ = heap.allocate([:int(frame), :int(number)]) }
    heap.resume_collecting()

    // This gives the next frame the whole young area, and keeps old garbage from piling up.
    heap.collect_young_or_all()
  }

  Console.print("{heap.collections} collections, all between frames")
}
```

During a pause, allocations don't collect. A new object goes in the young area if it fits in what's left there, and otherwise starts old. Collections that you ask for work as ever, and leave the heap paused.

**Call `collect_young_or_all` between frames.** It runs a full collection if the heap has doubled, and otherwise a young one. `collect_young` never turns into a full one, so with that alone, a heap that only allocates while it's paused grows until it reaches `max_words`.

Pauses nest, so resume each one, even if an allocation in it has failed. Resuming a heap that isn't paused panics. Neither call collects. If the heap has doubled when the last pause ends, the next allocation outside a pause runs a full collection. Otherwise allocations collect by the usual rules, which count all that was added during the pause.

**`max_words` outranks a pause.** An allocation that would pass it still runs a full collection, and fails only if that leaves no room. So if you set a limit, keep holding what you need in roots, and check before a frame that `used_words` leaves room for all that it will make.

**What it costs**
- **Memory.** Nothing is freed until a collection, so the heap grows by all that you make, garbage and dead table objects included. It keeps that memory afterward, apart from the entries'.
- **A longer collection later.** Only a full collection frees an object that started old. If frames outgrow the young area, raise `young_words`.
- **Slower allocations,** once the young area is full. A pair then takes roughly 20 to 35 ns, including taking memory from the system.
- **More full collections near the limit,** since a paused heap doesn't collect early. It runs one each time that it uses up the spare room.

A pause doesn't put off other work. Tables still grow, and so does the directory of table objects, which took 10 to 20 ms at two or three million of them.

## How it works
Memory is one array of words. A collection first marks the live words in a bitmap, which gives each survivor's new address. Then it copies the survivors in order: a young collection to the top of the old area, and a full one down over the old area's own garbage. Every survivor gets a new address, so a full collection starts a little below the old area. If there's no room there for all that grow, it makes the copies above the old area, and then lowers them over its upper part. Each area counts the objects that were hashed in it, so a collection reserves the area's words plus that count. It takes memory for the part that the survivors will fill and for the tables' lists, and only then starts to move.

Each table tracks its entries that have a young key or value, so a young collection looks at no others. Old keys are in an index that holds their values too, so a lookup usually waits for memory once. Every reference carries its object's kind, if that's below 16,383, so `kind` doesn't wait at all.

Nothing in an object says that it's a table. A directory, which is an address table itself, leads from each table object to its entries, so moving one repairs just that entry of the directory. A collection goes through a table object's entries once it has marked the object, and never if it doesn't. So nesting and cycles cost nothing extra.

Outside a pause, an allocation runs a young collection only if that's sure to leave room within `max_words`, hidden words included, and otherwise a full one. It also runs a full one if the heap has doubled.

**A heap has doubled** once it's more than twice what the last full collection left, plus four young areas. Each table entry and each held root counts as a word toward that, since a full collection goes through them all. Each table object counts as eight more, for its memory outside the heap. `max_words`, `used_words` and `HeapFull` count only objects. An allocation looks at this when the young area has no room for it. And if the heap has doubled when `collect_young` or the last pause ends, the next allocation outside a pause runs a full collection, whatever room there is.

**The array of words stays within four times the most that was ever live,** plus 15 young areas and two words. That counts each entry and each root as a live word, and is for heaps with no table objects or pauses. The old area grows to twice what's live. If it then has no room to slide, it starts again near its top, and can grow as large from there. A steady load takes less, and a long hashed list that's rebuilt takes about 3.7 times. The collector's marks and lists, the roots and the tables are on top of that.

**Near the limit,** a heap collects early, just before new objects take half of the room that the old area leaves. It can't tell whether the old area holds garbage, so it only does that for `max_words / 128` young collections in a row. After that it uses all of the room, and running out brings a full collection, which starts the count again. A heap with more than twice `young_words` to spare never collects early.

That rule has a cost either way. Old garbage may wait for that many small collections. And a heap that really is nearly full still runs a needless full collection that often, which takes most of its time with under about 3,000 words to spare. Beside 10,000,000 live words, ten million pairs that die at once take 0.02 s with 10,000 words to spare, 1 s with 100, and 16 s with 10. An object that needs more than half of the spare room can bring a full collection each time.

bench/runtime.stet runs ten million steps of a language runtime's load on a million live records. On a noisy virtual machine that takes about 9 s and 230 MB. A quarter of the time is in collections, and most of the rest is spent waiting for records and entries that are picked at random. These are rough times from bench/main.stet, with a million live objects:

| | |
|-|-:|
| Allocating a pair that dies young | 3 ns |
| Moving an object | 18 ns |
| Moving it and adding its hidden word | 55 ns |
| Moving it and repairing its entry | 60 ns |
| Putting an old key in a growing table | 140 ns |
| A young collection with 100 new keys, in a table that has no others | 5 µs |
| The same, in a table that has a million | 9 µs |

## What's checked
**Proved, as long as a heap is given only its own objects, roots and tables.** These hold for a new heap, and after any series of calls. proved.stet states the main ones by making the real calls.
- An object's hash is the same after any call, including a collection and an allocation that succeeds or is refused.
- An object's first hash differs from every hash that the heap has given before, even to objects that have died.
- Whatever you can still reach survives a collection, with the same kind and fields. That's all that the roots, the strong tables and the entries of surviving weak keys lead to. A table object's entries count only if it survives too.
- References follow their objects as they move, and no two objects become one.
- `get` returns what was last `put` for that object, and none if it has no entry. `put` and `remove` leave other keys and tables alone. The same goes for `table_get`, `table_put` and `table_remove`.
- After a collection, each surviving key has its entry, and no other object has one. In a table object, that's so whether the key moved, or the table, or both.
- A new `Table` is empty, and is none of those that are in use. Releasing one empties it, and leaves the others' entries alone.
- A new table object is empty, whatever tables have died, and is as strong or as weak as was asked. It stays that sort of table through collections, and no ordinary object becomes one.
- A new object takes one word more than its fields, even if it's a table object. It grows only if it was hashed and then moves, by one word, once.
- A collection always reserves enough room, hidden words included, and takes the memory for its copies before anything moves.
- Each table's list of entries for a young collection to visit has just those whose key or value is young.
- During a pause, a new object that keeps the heap within `max_words` starts young if it fits in what's left of the young area, and otherwise old. The rules above hold for it as for any other.

**Proved, whatever a heap is given**
- A heap keeps the id that it was made with, and each object, root and table that it gives out carries that id. No call returns if it's given one with another id, even inside a value or a list of fields. Nor does comparing objects with different ids. What the panic says is only tested.
- An allocation is refused only straight after a full collection, and only if the words still in use and the new object would pass `max_words`. That none of those words is garbage is only tested.
- An allocation that succeeds leaves `used_words` within `max_words`, and no allocation runs more than one collection.
- While a heap is paused, an allocation that would keep `used_words` within `max_words` isn't refused, and runs no collection.
- If the heap has doubled when `collect_young` or the last pause ends, the next allocation outside a pause runs a full collection, unless another has come first. `collect_young` always runs a young one, and `collect_young_or_all` runs a full one just if the heap has doubled. What counts as doubled is only tested.
- `with_root` and `with_table` release the root or the table that they make, whether the work returns or fails.
- A new heap isn't paused. Pausing and resuming change nothing but the count of pauses and when the next collection comes, and no other call changes that count. Resuming a heap that isn't paused never returns.
- A hash is never 0. Asking for one adds no word and never collects.
- Packing an integer, a reference or a header into a word loses nothing.

**Where the proofs stop**
- They know an object by its address. So it's only tested that `==` tells objects apart, and that an object that you read back from a field, a root or a table compares equal and gives the right `kind`.
- The work that `with_root` or `with_table` runs can make any calls, so the rules are proved of those calls one by one. That these two do nothing else to the heap, and pass on the work's result or failure, is only tested.
- They're about calls that return. That a call doesn't panic or loop forever is only tested.
- They say nothing of a heap after a panic, or of time or memory.

**Checked by the compiler:** the moving phase of a collection allocates no memory. Marking may, but it moves nothing, and so may shrinking a table object once all has moved.

**Checked on every call:** the survivors fit in the reserved room before any moves, no stale `Object` is given to the heap or compared with a newer one, no field is outside its object, and no ordinary object is used as a table.

**Only tested**
- Garbage is freed, and a dead weak key loses its entry.
- Garbage doesn't pile up from frame to frame, so long as each allocates outside a pause or calls `collect_young_or_all` (tests/frames.tests and test/frames.stet).
- A root or a table for a piece of work keeps nothing alive once that has ended, however the pieces nest (tests/pieces_of_work.tests).
- A dead table object is freed, and keeps nothing alive. Dead ones don't pile up, even if they're empty (tests/dead_tables.tests, test/dead_tables.stet and test/small_dead_tables.stet).
- A new object has the kind and the fields that it was given, and `set_field` leaves other fields alone.
- The young area has the size that `young_words` asks for.
- A `Table` stays as strong or as weak as it was made. `entry_count` and `entry_at` list its entries, which keep their positions. `table_entry_count` and `table_entry_at` do the same for a table object.
- The numbers in a `Report` and in `HeapFull`, the answers of `field_count`, `object_words` and `is_young`, and which collection is due in other cases than those above.
- A repair's time doesn't depend on the keys that stayed put, or on old table objects (test/quick_repairs.stet).
- A chain of 200,000 table objects is collected quickly, and moving one of a million entries visits none of them (test/large_table_objects.stet).
- Five million objects are made in one pause in under two seconds (test/long_pause.stet).
- Lookups stay quick however far apart the keys are (core/key_index.tests), and however many have come and gone (test/quick_lookups.stet).
- Large tables and many roots cause few full collections, and stop counting once they're gone (tests/collection_work.tests and test/small_heap.stet).
- Near the limit, young garbage causes few full collections, and old garbage gets one (tests/collection_work.tests and test/near_limit.stet).
- A collection's time doesn't depend on roots, tables or entries that are gone (test/quick_after_burst.stet).
- The array of words keeps to its bound, on generated loads and on the worst that's known, which reaches 3.95 times (moving_heap.tests and test/rebuilt_list.stet). With the collector's marks and lists, the whole process was measured by hand at 3.2 to 4.1 times, on loads that hash most old objects, and at 7 times on that worst one, as its many roots each take several words.

Generated runs compare the heap with a plain model after every step, with and without a limit, table objects or pauses, on objects of up to 1,100 fields and young areas of up to 3,000 words. tests/wide_objects.tests tries each size near one of the collector's limits. test/recorded_runs.stet compares long runs on larger heaps with the answers of the package before it was tuned, given today's rules for doubling. test/large.stet runs a million keys, and test/hashed_lists.stet builds long hashed lists under a limit.
