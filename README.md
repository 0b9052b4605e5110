# moving_heap
This package is a garbage-collected heap for people who write language runtimes in Stet. Its collector moves objects, so their addresses keep changing, which makes them hard to use as table keys. The package solves that in two ways.

- **Identity hashes** are for tables that you write yourself. An object's hash never changes. Once it has been asked for one, the object gains a hidden word when it next moves, and keeps its hash there.
- **Address tables** are ready to use, and their keys never grow. When a collection moves some of the keys, the table repairs just those entries.

Any other object takes one eight-byte word for its header, and one for each field.

## Getting started
Add the package with `stet add PATH/TO/THIS/FOLDER gc/moving_heap`. You need three ideas to use it.

- An **`Object`** refers to an object by its present address. Each of the object's fields holds nil, a 62-bit integer or another object.
- A **collection** frees the objects that can't be reached, and moves the survivors. New objects usually start in the *young area*, and become *old* when they survive a collection. A *young* collection covers just that area, and a *full* one covers the whole heap.
- A **`Root`** keeps an object alive, along with all that it refers to, and follows it as it moves. You get one from `hold`, and `resolve` gives you its object, wherever that is now.

This program uses an object as a key in both ways, before and after it moves.

```stet
import gc/moving_heap { Heap }

fn main() {
  var heap = Heap()
  table = heap.new_table()
  object = heap.allocate([:int(1), :nil])
  root = heap.hold(object)
  hash = heap.identity_hash(object)
  heap.put(table, object, :int(42))

  // This moves the object, so from here on, only the root can find it.
  heap.collect_young()
  moved = heap.resolve(root)
  Console.print("same address: {moved.address == object.address}")
  Console.print("same hash: {heap.identity_hash(moved) == hash}")
  Console.print("same entry: {heap.get(table, moved) == :int(42)}")

  heap.release(root)
  heap.release_table(table)
}
```

It prints:

```text
same address: false
same hash: true
same entry: true
```

demo/main.stet is a longer example, which you can run with `stet run demo/main.stet`.

### Three rules to follow
1. **An `Object` is only good until the next collection, and any allocation may collect.** So hold what you need in a root, and resolve it after you allocate. Passing a stale `Object` to the heap panics, as does comparing it with a newer one. Testing with a tiny `young_words` brings such mistakes out early.
2. **Release each `Root` and each `Table`.** One that's just dropped keeps its objects alive for good, and the compiler doesn't warn you. Wherever work may fail, use `with_root` and `with_table`, which are shown under "Limiting a heap".
3. **If you have several heaps, give each its own `id`,** from 0 to 65,535. Then using a handle with the wrong heap panics, as does comparing objects from two heaps. Heaps that share an id, such as the default of 0, can silently overwrite each other's objects.

### The calls
| To | Call |
|-|-|
| Make a heap | `Heap()`, or `Heap(Options { young_words, max_words, id })` |
| Make an object | `allocate(fields, kind)`, `allocate_blank(field_count, kind)` or `allocate_table(keys, field_count, kind)`. The kind is an optional number for your own use |
| Use an object | `field`, `set_field`, `field_count`, `kind`, `identity_hash` |
| Keep one alive | `hold`, `resolve`, `set_root`, `release`, `with_root` |
| Use a `Table` | `new_table(keys)`, `get`, `put`, `remove`, `entry_count`, `entry_at`, `release_table`, `with_table` |
| Use a table object | `table_get`, `table_put`, `table_remove`, `table_entry_count`, `table_entry_at`, `is_table`, `key_strength` |
| Collect now | `collect_young`, `collect_all` or `collect_young_or_all`, which each return a `Report` of what they did |
| Put off collections | `pause_collecting`, `resume_collecting`, `is_paused` |
| Look inside | `used_words`, `object_words`, `is_young`, `collections`, `last_report` |

## Choosing a table
An address table has `:strong` keys by default, and keeps its keys and values alive. With `:weak` keys, it keeps an entry only while something else keeps the key alive. Either way, it can be one of two sorts.

**Use a `Table` for the runtime's own bookkeeping,** such as a table of line numbers. It isn't a heap object, so it never goes stale, making one never collects, and its calls are a little quicker. It lasts until you release it, so a strong one that mentions its owner keeps that alive too.

**Use a table object for a script's dictionaries and weak maps,** and whenever you can't know when a table is finished with. It's an `Object` like any other, and takes the same words, so you can put it in a field, use it as a key, hold it or hash it. It keeps its entries alive only while it's alive itself, and you never release it.

```stet
import gc/moving_heap { Heap }

fn main() {
  var heap = Heap()
  dictionary = heap.allocate_table(:strong)
  owner = heap.hold(heap.allocate([:object(dictionary)]))

  // That allocation may have moved the dictionary, so find it again.
  :object(table) = heap.field(heap.resolve(owner), 0) else panic("the field holds an object")
  heap.table_put(table, heap.resolve(owner), :int(42))

  heap.release(owner)
  report = heap.collect_all()
  Console.print("{report.freed_tables} table freed, and {heap.used_words()} words in use")
}
```

This prints `1 table freed, and 0 words in use`.

## Limiting a heap
If you set `max_words`, an allocation fails with `HeapFull` when the live objects leave no room for it. A failure that passes up through a function would drop that function's roots and tables, and could leave the heap full. So use `with_root` and `with_table`, which release theirs whether the work returns or fails.

```stet
import gc/moving_heap { Heap, Options }

// Builds a list, and numbers its links in a table.
fn run_script(edit heap: Heap, length: Size) -> Size {
  heap.with_table(:strong, (outer, numbers) => {
    outer.with_root(outer.allocate([:nil]), (inner, list) => {
      for number in 0..length {
        link = inner.allocate([:object(inner.resolve(list))])
        inner.set_root(list, link)
        inner.put(numbers, link, :int(number))
      }

      inner.entry_count(numbers)
    })
  })
}

fn main() {
  var heap = Heap(Options { max_words: 100_000 })
  _ = run_script(edit heap, 1_000_000) catch failure { Console.print("abandoned: {failure}") }
  heap.collect_all()
  Console.print("{heap.used_words()} words in use")
}
```

It prints:

```text
abandoned: can't fit 2 words beside 100000, as max_words is 100000
0 words in use
```

The work is handed the same heap under a new name, and only borrows the root or the table. Its result or its failure goes to the caller. Neither call collects, so the work can return an `Object`.

## Putting off collections
Pause the heap for a short stretch, such as drawing a frame, in which you'd rather use more memory than wait.

```stet
import gc/moving_heap { Heap }

fn main() {
  var heap = Heap()
  for frame in 0..3 {
    heap.pause_collecting()
    for number in 0..10_000 { _ = heap.allocate([:int(frame), :int(number)]) }
    heap.resume_collecting()
    heap.collect_young_or_all()
  }

  Console.print("{heap.collections} collections, all between frames")
}
```

This prints `3 collections, all between frames`.

- **Resume each pause.** Pauses nest, and resuming a heap that isn't paused panics. Neither call collects. A collection that you ask for still runs, and leaves the heap paused.
- **Call `collect_young_or_all` between frames.** It runs a full collection if the heap has doubled, and otherwise a young one. `collect_young` always runs a young one, so with that alone, a heap that only allocates in pauses keeps growing.
- **Raise `young_words` if your frames outgrow it.** During a pause, an object that doesn't fit in the rest of the young area starts old. That's slower, and only a full collection frees it.
- **`max_words` outranks a pause.** If you set a limit, keep holding what you need in roots, and check before a frame that `used_words` leaves room for it.

## When a heap collects
An allocation runs at most one collection. If it would take the heap past `max_words`, that's a full one, even in a pause. Otherwise it collects only outside a pause, and only for one of these reasons.

- **The young area has no room for the new object.** Its size is `young_words`, which is 262,144 by default. Near `max_words`, the heap collects before that area is full.
- **Table objects have gained more than `young_words` entries since the last collection.** Each new table object counts as eight entries. This keeps dead tables from piling up.
- **The heap had doubled when `collect_young` or the last pause ended.** This always brings a full collection.

The first two usually bring a young collection. It's a full one if the heap has doubled, or if a young one might not leave room within `max_words`. A heap **has doubled** once it's more than twice what the last full collection left, plus four young areas. NOTES.md has the finer rules.

## Known limits
- **`max_words` doesn't bound a script's memory.** It counts only objects, as `used_words` does, and not tables' entries or roots. Even an empty table object takes about 400 bytes outside the heap.
- **An object that's too large for the machine ends the program** under the default limit, which is too large to reach. So does any allocation or collection that the system has no memory for, since `HeapFull` comes only from `max_words`.
- **Dead table objects can take several times the memory of a large live heap** before a full collection frees them.
- **An emptied `Table` keeps its memory until it's released,** and very many empty ones slow a heap that has a small young area.
- **A failure that passes up through a pause leaves the heap paused.** Catch it, and resume the heap yourself.
- **A pause puts off only collections.** The heap and its tables still grow, which has taken about 10 to 30 ms in a heap of millions of objects.
- **A heap keeps the memory that it has taken for objects** until it's dropped. That's usually a little over twice the most that was ever live, counting each entry and each root as a word. Without table objects or pauses, it's at most four times, plus 15 young areas and two words. The collector's marks, the roots and the tables are on top of that, and the whole process has been measured at up to seven times.
- **A heap that's nearly at `max_words` is slow.** Beside 10,000,000 live words, ten million pairs that die at once take 0.02 s with 10,000 words to spare, 1 s with 100, and 16 s with 10. A paused heap is far slower there, as it runs a full collection each time that it uses up the spare room. An object that needs over half of that room can also bring one each time.
- **Hashes are predictable,** so they're no use as secrets. Hashes and addresses are the same on every run, whatever the heap's id, but may differ in another version of this package.

## What's proved and what's tested
**These are proved as long as a heap is given only its own objects, roots and tables.** They hold after any series of calls, in a pause or outside one. proved.stet states the main ones by making the real calls.
- An object's hash never changes, and the heap has never given that hash to another object, even one that has died.
- Whatever you can still reach survives a collection, with the same kind and fields. References follow their objects, and no two objects become one.
- In either sort of table, a key finds the value that was last put for it, or none if it has no entry. Putting or removing one key leaves the other keys and tables alone.
- After a collection, each surviving key has its entry in each surviving table, and no other object has one.
- A new table of either sort is empty, and a new `Table` is none of those in use. Releasing a `Table` empties it, and leaves the others alone.
- A table object is as strong or as weak as was asked, and stays so. No ordinary object becomes one.
- A new object takes one word more than its fields. It grows only if it was hashed and then moves, by one word, once.
- A collection reserves enough room, hidden words included, and takes the memory for its copies before anything moves.
- A table's list of entries for a young collection to visit has just those whose key or value is young.
- During a pause, a new object that keeps the heap within `max_words` starts young just if it fits in the rest of the young area.

**These are proved whatever a heap is given.**
- Each handle carries its heap's id, which never changes. No call returns if it's given a handle with another id, and nor does comparing objects with different ids.
- An allocation that succeeds leaves `used_words` within `max_words`. One is refused only straight after a full collection, and only if the words still in use leave no room for it.
- An allocation runs at most one collection. During a pause, one that fits within `max_words` succeeds, and runs none.
- If the heap has doubled when `collect_young` or the last pause ends, the next allocation outside a pause runs a full collection, unless another full one has come first. `collect_young` always runs a young one, and `collect_young_or_all` runs a full one just if the heap has doubled.
- `with_root` and `with_table` release what they make, whether the work returns or fails.
- A new heap isn't paused, and only pausing and resuming change the count of pauses. They change nothing else but when the next collection comes, and resuming a heap that isn't paused never returns.
- A hash is never 0, and asking for one adds no word and never collects.
- Packing an integer, a reference or a header into a word loses nothing.

The proofs are about calls that return. They say nothing of time, of memory, or of a heap after a panic. The compiler also checks that the moving phase of a collection allocates no memory.

**These are checked on every call.** The survivors fit in the reserved room, no stale `Object` is used or compared with a newer one, no field is outside its object, and no ordinary object is used as a table.

**Everything else is only tested,** including these.
- Calls don't panic or loop forever, and a misuse panics with the right message.
- Garbage is freed, so none counts toward a refusal. That includes dead table objects, the entries of dead weak keys, and what a finished piece of work held. It doesn't pile up from frame to frame.
- A new object has the kind and the fields that it was given, and `set_field` leaves other fields alone.
- `==` tells objects apart, and an object that you read back compares equal and gives the right `kind`. The proofs know an object only by its address.
- A `Table` stays as strong or as weak as it was made, and both sorts of table list their entries in the right positions.
- `with_root` and `with_table` do nothing else to the heap, and pass on the work's result or failure.
- The young area has the size that was asked for, and collections come when they should, including what counts as doubled.
- The numbers in a `Report` and in `HeapFull` are right, as are the answers of `field_count`, `object_words` and `is_young`.
- A repair's time doesn't depend on the keys that stayed put. Lookups and collections aren't slowed by what has come and gone, and memory keeps to the bound above.

The tests in tests/ include generated runs that compare the heap with a plain model after every step. The scripts in test/ run heaps of millions of objects, and check their time and memory. No heap of more than 32 GB has been tried. To run everything, use `stet prove --thorough` and `stet test --thorough --scripts`.

## How it works
Memory is one array of words. A collection first marks the live words in a bitmap, which gives each survivor's new address. It then reserves room, including a word for each hashed object that will grow, and copies the survivors in order. A young collection copies them to the top of the old area. A full one slides the old area down over its own garbage, or starts it again higher up if there's no room below. collection.stet has those phases, and schedule.stet has the rule for when they run.

Each table lists its entries that have a young key or value, so a young collection looks at no others. Nothing in an object says that it's a table. A directory, which is an address table itself, leads from each table object to its entries, and a collection goes through those only once it has marked the object.

These are rough times from bench/main.stet, with a million live objects. bench/runtime.stet times a whole runtime's load.

| Work | Time |
|-|-:|
| Allocating a pair that dies young | 3 ns |
| Moving an object | 18 ns |
| Moving it and adding its hidden word | 55 ns |
| Moving it and repairing its entry | 60 ns |
| Putting an old key in a growing table | 140 ns |
| A young collection with 100 new keys, in a table that has no others | 5 µs |
| The same, in a table that has a million | 9 µs |
