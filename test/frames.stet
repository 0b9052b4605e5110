// Runs long frame loops that keep little alive, and checks that garbage doesn't pile up.

import moving_heap { Heap, Report, Root }
import ../tests/helpers { item }
import ./process_size

const scene_size = 1000
const frame_count = 36_000

// A heap that holds one array, whose objects are all replaced in each frame.
type Game { heap: Heap, scene: Root }

fn main() {
  // This comes first, as it measures the whole process.
  check_table_objects()
  check_young_collections()
  check_paused_frames()
  for makes_pairs in [true, false] { check_large_objects(makes_pairs) }
}

fn check_table_objects() {
  var game = Game()
  for _ in 0..frame_count / 10 {
    for at in 0..scene_size {
      table = game.heap.allocate_table(:strong, 2)
      game.heap.set_field(game.heap.resolve(game.scene), at, :object(table))
    }

    expect_young(game.heap.collect_young())
    process_size.check_below(150_000_000)
  }
}

fn check_young_collections() {
  var game = Game()
  for frame in 0..frame_count {
    game.replace_pairs(frame)
    expect_young(game.heap.collect_young())
  }

  if game.heap.collect_all().moved_words != 4001 { panic("the wrong words were live") }
}

fn check_paused_frames() {
  var game = Game()
  for frame in 0..frame_count {
    game.heap.pause_collecting()
    game.replace_pairs(frame)
    game.heap.resume_collecting()
    if game.heap.collections != frame { panic("a collection came inside a frame") }
    game.heap.collect_young_or_all()
  }

  heap = game.heap
  for at in 0..scene_size {
    pair = item(heap, game.scene, at)
    if (heap.field(pair, 0), heap.field(pair, 1)) != (:int(frame_count - 1), :int(at)) {
      panic("a pair isn't the last frame's")
    }
  }
}

// The pairs are made outside the pause, and a thousand frames of them don't fill the young area.
fn check_large_objects(makes_pairs: Bool) {
  var heap = Heap()
  for _ in 0..1000 {
    before = heap.collections
    heap.pause_collecting()
    _ = heap.allocate_blank(300_000)
    heap.resume_collecting()
    if heap.collections != before { panic("a collection came inside a pause") }
    if heap.used_words() > 1_500_000 { panic("large objects piled up") }
    if makes_pairs {
      for number in 0..10 { _ = heap.allocate([:int(number), :int(number)]) }
    } else {
      heap.collect_young_or_all()
    }
  }
}

fn expect_young(report: Report) {
  if report.scope is not :young { panic("asking for a young collection ran a full one") }
}

fn Game.new() -> Game {
  var heap = Heap()
  scene = heap.hold(heap.allocate_blank(scene_size))
  Game { heap, scene }
}

fn Game.replace_pairs(edit self, frame: Size) {
  for at in 0..scene_size {
    pair = @heap.allocate([:int(frame), :int(at)])
    @heap.set_field(@heap.resolve(@scene), at, :object(pair))
    if @heap.used_words() > 1_200_000 { panic("dead pairs piled up") }
  }
}
