# Reviews

## 2027-01-09, at 59c9823
One bug, which is about memory. I found no wrong hash, entry, field or refusal.

### Bug: a heap whose owner calls `collect_young` each frame grows without bound
**Input.** The options are the defaults, and the heap is never paused. Each frame replaces 1,000 pairs, so about 4,000 words are ever live.

```stet
import gc/moving_heap { Heap }

fn main() {
  var heap = Heap()
  scene = heap.hold(heap.allocate_blank(1000))
  for frame in 0..36_000 {
    for at in 0..1000 {
      pair = heap.allocate([:int(frame), :int(at)])
      heap.set_field(heap.resolve(scene), at, :object(pair))
    }

    heap.collect_young()
  }

  Console.print("{heap.used_words()} in use, {heap.collect_all().moved_words} live")
}
```

**The right answer** is a million words or so in use. README.md says that, outside a pause, an allocation runs a full collection "once the heap has roughly doubled since the last". It also says that the array of words "stays within three and a half times the most that was ever live, besides a few young areas", for heaps with no table objects or pauses. Without the `collect_young` line, this program keeps to that: it peaks at 1,046,537 words and 13 MB.

**What it did.** It printed `108001001 in use, 4001 live`, and took 852 MB. None of its 36 million allocations ran a full collection. That's ten minutes at 60 frames a second, and twice the frames took 1,699 MB.

- With a table object in place of each pair, 3,600 frames took 1,314 MB, against 116 MB without `collect_young`.
- The loop that README.md recommends (pause, draw, resume, `collect_young`) grows in the same way if objects outlive their frame: 854 MB. README.md warns only of frames that outgrow the young area, and of a heap that "only allocates while it's paused". These frames fit, and each also made an object after resuming.

### For the owner to decide
README.md or NOTES.md allows each of these, but they could hurt a user.
1. **A paused heap near its limit all but stops.** Beside 10,000,000 live words, with 10,000 to spare, a million pairs that die at once took 21 s in one pause, and 2 ms unpaused. A pause is meant to avoid waits, and this one had 300 of about 70 ms. It bears on the open question in NOTES.md.
2. **So does an unpaused one, for objects over half of the spare room.** In that heap, 100 dead objects of 6,000 fields took 6.8 s. With 4,000 fields they took 0.3 ms.
3. **Dead table objects take several times the memory of a large live heap.** Make 50,000 tables of 1,000 entries, and keep the last 100 in a ring. Alone, that took 65 MB. Beside a list that takes 86 MB, it took 607 MB. Ten million empty tables, in a ring of 100,000, took 643 MB there.
4. **`max_words` doesn't bound a script's memory.** Under a limit of 20,000 words (160 KB), 5,000 table objects that each have all 5,000 as keys took 1,872 MB, and nothing was refused.
5. **With the default limit, one oversized array ends the program.** `allocate_blank(1_000_000_000_000)` stops with "ran out of memory", and not with `HeapFull`.
6. **Empty `Table`s slow a heap that has a small young area.** With 4,096 young words, ten million pairs through a ring of 1,000 took 0.1 s, and 2.9 s beside 100,000 empty tables. The default young area showed no difference.

Two default heaps still overwrite each other's objects if their handles are mixed up, which the owner has already accepted.

### What I tried
I called the library from a separate project, added by `stet add`. All of this was right:
- README.md's three examples.
- 1,200 random runs of up to 150,000 steps, against a model of my own. They mixed both sorts of table, hashes, nested pauses and limits, with young areas of 0 to 262,144 words, objects of up to 3,000 fields, and kinds on both sides of 16,383. They checked each refusal, and the words left by the full collections that they asked for.
- Chains of two million hashed weak keys, in both orders and across both sorts of table, and ten million replacements in tables of a thousand and a million keys.
- Limits and young areas of 0 to 2 words, a young area of 2^29 words, and the largest and smallest integers.
- Misuse: a stale `Object` inside a list, an `Object` as a `Map` key, releasing a root twice and copying a heap. Each panics or doesn't compile.

I couldn't try a heap with addresses past 2^32 words, which needs 32 GB.

## 2027-01-09, a second review, at c84882b
One small bug, which is also about memory. I found no wrong hash, entry or field. The code hasn't changed since the review above, so its bug is still open.

### Bug (small): hashed lists take the array of words past README.md's bound
**Input.** The options are the defaults. There are no tables, pauses or calls of `collect_young`. It needs 4 GB.

```stet
import gc/moving_heap { Heap, Root }

// Replaces the root's list with a new one, and hashes its cells.
fn rebuild(edit heap: Heap, root: Root, cells: Int) {
  heap.set_root(root, heap.allocate([:nil]))
  for _ in 1..cells { heap.set_root(root, heap.allocate([:object(heap.resolve(root))])) }
  var cell = heap.resolve(root)
  loop {
    _ = heap.identity_hash(cell)
    :object(next) = heap.field(cell, 0) else break
    cell = next
  }
}

fn main() {
  var heap = Heap(), highest = 0
  root = heap.hold(heap.allocate([]))
  rebuild(edit heap, root, 40_000_000)
  heap.collect_all()
  rebuild(edit heap, root, 40_600_000)
  for _ in 0..1000 { highest = max(highest, heap.allocate_blank(300_000).address) }
  Console.print("address {highest}, {heap.collect_all().moved_words} live")
}
```

**The right answer** is no address above about 430 million. README.md says that the array "stays within three and a half times the most that was ever live, besides a few young areas". The most that's live here is 122.1 million words, counting hidden words and one blank object.

**What it did.** It printed `address 444084696, 121800000 live`. That's 3.64 times, or 64 young areas past the bound. It's only 4% over, and the whole process took 4.1 times, as README.md says that it may.

### For the owner to decide
README.md or NOTES.md allows each of these, and the review above doesn't list them.
1. **A script that hits `max_words` can leave the heap full for good.** A function holds a list in a `Root`, grows it and releases it. When `HeapFull` passes up through it, the root is dropped unreleased, and the compiler doesn't warn. Under a limit of 100,000 words, even `allocate([])` was then refused after `collect_all`, and no call can free that root. Only NOTES.md mentions dropped roots.
2. **Large objects that are made in pauses pile up, even if the heap allocates between pauses.** Each frame makes one dead object of 300,000 fields while paused, and ten pairs after resuming. 1,000 frames ran no collection and took 2,404 MB, against 18 MB with no pauses. It never calls `collect_young`, so a fix for the first review's bug may miss it.
3. **Empty table objects that die at once take 50 times the young area, and keep it.** Twenty million of them, with none held, took 111 MB by default. With `young_words` at 4,194,304 (32 MB), they took 1,664 MB, even after `collect_all`. Ordinary objects took 35 MB there. README.md says that dead ones "don't pile up, even if they're empty", and advises raising `young_words` for large frames.
4. **An emptied `Table` keeps its memory until it's released,** unlike a table object. Twenty that each gained and lost the same million keys, in turn, took the process from 27 MB to 912 MB, with a full collection after each.
5. **A paused allocation can still take a frame or two.** Beside a list of ten million pairs, the one that took the heap past 256 MB took 17 to 32 ms, in each of five runs. It depends on the program, as other builds of that load never passed 3 ms. README.md's list of work that a pause doesn't put off has only tables and their directory.

### What I tried
I called the library from a separate project. All of this was right:
- **Other builds.** Three million random steps, checked against my own records, gave the same addresses and hashes in plain, `--dev`, `--min`, `--no-avx512`, Wasm and JavaScript builds. They mixed both sorts of table, hashes and nested pauses. The project's tests also pass as Wasm and as JavaScript, apart from the few that can't run there.
- **Shipping.** `stet release` passes, and `stet prove deps` proves all 408 claims in a user's project, which doesn't get the saved proofs.
- **Several callers.** Eight tasks that shared one heap kept all 16,000 of their hashes and entries.
- **Misuse.** Copying, forging or changing a handle doesn't compile, nor does changing a heap inside `tasks.isolated`. Reading a hidden word as a field, reading a removed entry's position and storing an integer that's too large each panic.
- **Time and memory.** Both benchmarks beat README.md's times. 3,000 paused frames beside a million records took at most 0.4 ms each. Random graphs with 4 to 4,000 fields an object took 2.3 to 3.1 times what was live, and ten million roots 4.2 times. A heap of 337 MB ran under `STET_MEMORY=400M`.

I didn't try another processor, or addresses past 2^32 words.
