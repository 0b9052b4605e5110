// Garbage mustn't pile up from frame to frame, whatever the frames do, and whatever rule decides
// when collections are due.

import moving_heap { Heap, Object, Options, Root, Table }

const frame_count = 400

type YoungWords = Int where 0 <= it <= 100
type FieldCount = Int where 0 <= it <= 150

// Each object that's made lives until the same step of the next frame.
type Step =
  | object(FieldCount)
  | hashed_object
  | table_object
  | weak_key
  | collect_young
  | collect_young_or_all
  | pause
  | resume

type Frame = List<Step> where it.size <= 8

type Game { heap: Heap, scene: Root, weak: Table }

fn Game.take_step(edit self, at: Int, step: Step) {
  match step {
    :object(field_count) => @show(at, step, @heap.allocate_blank(field_count))
    :hashed_object | :weak_key => @show(at, step, @heap.allocate([]))
    :table_object => @show(at, step, @heap.allocate_table())
    :collect_young => @heap.collect_young()
    :collect_young_or_all => @heap.collect_young_or_all()
    :pause => @heap.pause_collecting()
    :resume => if @heap.is_paused() { @heap.resume_collecting() }
  }
}

fn Game.show(edit self, at: Int, step: Step, object: Object) {
  if step is :hashed_object { _ = @heap.identity_hash(object) }
  if step is :weak_key { @heap.put(@weak, object, :nil) }
  @heap.set_field(@heap.resolve(@scene), at, :object(object))
}

// The most that a step adds to the heap, counting as NOTES.md does for doubling.
fn weight_of(step: Step) -> Int {
  match step {
    :object(field_count) => 1 + field_count
    :hashed_object | :weak_key => 2
    :table_object => 9
    :collect_young | :collect_young_or_all | :pause | :resume => 0
  }
}

// Repeats a frame, and checks that the heap stays within a few times what two frames keep alive.
fn play(young_words: YoungWords, frame: [Step]) {
  var heap = Heap(Options { young_words })
  scene = heap.hold(heap.allocate_blank(frame.size))
  weak = heap.new_table(:weak)
  var game = Game { heap, scene, weak }
  most_live = 2 + frame.size + 2 * frame.sum(step => weight_of(step))
  for _ in 0..frame_count {
    for at, step in frame {
      game.take_step(at, step)
      expect game.heap.used_words() <= 3 * most_live + 6 * young_words
    }
  }
}

test "garbage doesn't pile up in frames that never pause" (young_words: YoungWords, frame: Frame) {
  play(young_words, frame.filter(step => step is not :pause))
}

test "garbage doesn't pile up in frames that make even one word outside a pause" (
  young_words: YoungWords,
  start: Frame,
  end: Frame,
) {
  resumes = List.filled(1 + start.size + end.size, Step.resume)
  play(young_words, [Step.pause] + start + resumes + [Step.object(0)] + end)
}

test "garbage doesn't pile up in frames that call collect_young_or_all, however they pause" (
  young_words: YoungWords,
  start: Frame,
  end: Frame,
) {
  play(young_words, start + [Step.collect_young_or_all] + end)
}

// With a young area of 10 words, a new heap has doubled once it counts as more than 40.
test "if a young collection that's asked for leaves the heap doubled, an allocation runs a full one" {
  var heap = Heap(Options { young_words: 10 })
  object = heap.allocate([])
  root_count = each(39, 40)
  roots = List.filled_by(root_count, _ => heap.hold(object))
  expect heap.collect_young().scope == :young
  if each(false, true) {
    for root in take roots { heap.release(root) }
  }

  expect heap.collect_young().scope == :young
  is_settled = each(false, true)
  if is_settled { heap.collect_all() }
  before = heap.collections
  for _ in 0..2 { _ = heap.allocate([]) }
  expect heap.collections == before + Int(root_count == 40 and not is_settled)
  expect (heap.last_report?.scope == :full) == (root_count == 40 or is_settled)
}

fn make_pairs(edit heap: Heap, count: Size) {
  for number in 0..count { _ = heap.allocate([:int(number), :int(number)]) }
}

test "collect_young_or_all runs a full collection only once the heap has doubled, even in a pause" {
  var heap = Heap(Options { young_words: 10 })
  heap.pause_collecting()
  make_pairs(edit heap, 5)
  first = heap.collect_young_or_all()
  expect first.scope == :young and first.moved_words == 0 and heap.used_words() == 6
  make_pairs(edit heap, 100)
  expect heap.collect_young().scope == :young and heap.used_words() == 297
  expect heap.is_young(heap.allocate([:int(1), :int(2)])) and heap.collections == 2
  last = heap.collect_young_or_all()
  expect last.scope == :full and heap.last_report == last and heap.collections == 3
  expect heap.used_words() == 0 and heap.is_paused()
}
