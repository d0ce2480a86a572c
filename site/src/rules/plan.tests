import crc { crc32 }
import ./approach { between, closest }
import ./crossing { Crossing, speed }
import ./pair { all_pairs }
import ./point { Point }
import ./shelf { Shelf }
import ./warehouse { exit_time, horizon, last_stop }

fn whole_shift(shift: ShiftNumber) -> List<Scene> {
  List.filled_by(scene_count, i => scene_of(shift, i))
}

test "a shift has each kind of crossing once, and more shelves as it goes" (shift: ShiftNumber) {
  scenes = whole_shift(shift)
  kinds = scenes.map(scene => {
    Crossing.of(scene.shelves[scene.answer.low], scene.shelves[scene.answer.high]).kind()
  })

  expect Set.of(kinds).size == 9
  expect scenes.map(scene => Int(scene.shelves.size)) == [4, 5, 6, 6, 7, 8, 8, 9, 10]
}

test "a shift's number fixes its scenes" {
  expect scene_of(7, 3) == scene_of(7, 3)
  expect scene_of(7, 3) != scene_of(8, 3)
}

// This measures from corner to side in floats, and so shares nothing with the proved check.
test "decoys clear by their scene's least gap, and some only just" (
  shift: ShiftNumber,
  index: SceneIndex,
) {
  scene = scene_of(shift, index)
  least = F64(difficulties[index].gap) / 1e6
  gaps = all_pairs(scene.shelves.size)
    .filter(pair => pair != scene.answer)
    .map(pair => closest(scene.shelves[pair.low], scene.shelves[pair.high]).gap())

  expect gaps.all(gap => gap >= least - 0.001)
  expect gaps.any(gap => gap <= least * 1.33)
}

test "the brakes stop the answer a hand's breadth or two apart" (
  shift: ShiftNumber,
  index: SceneIndex,
) {
  scene = scene_of(shift, index)
  gap = between(scene.shelves[scene.answer.low], scene.shelves[scene.answer.high], last_stop).gap()

  expect 0.24 <= gap <= 0.5
}

test "shelves face the way they go, and are gone before the check ends" (shift: ShiftNumber) {
  for shelf in whole_shift(shift).flat_map(scene => scene.shelves) {
    heading = Point.of(shelf.velocity) / Point.of(shelf.velocity).length()
    expect (Point.of(shelf.facing) * 1000.0 - heading).length() < 0.003
    expect 0.49 <= speed(shelf) <= 1.76 and exit_time(shelf) < horizon - 5000
  }
}

test "the answer's letters give nothing away" {
  answers = List.filled_by(300, shift => scene_of(shift, 0).answer)

  for pair in all_pairs(4) { expect 30 <= answers.count(answer => answer == pair) <= 70 }
}

// This solves for where two paths cross, which the planner never does.
pub fn paths_cross(a: Shelf, b: Shelf) -> Bool {
  offset = b.start.minus(a.start)
  turn = F64(a.velocity.cross(b.velocity))
  [a, b].all(shelf => 0.0 <= F64(offset.cross(shelf.velocity)) / turn <= 12_000.0)
}

test "many paths cross in every scene" (shift: ShiftNumber, index: SceneIndex) {
  shelves = scene_of(shift, index).shelves
  crossings =
    all_pairs(shelves.size).count(pair => paths_cross(shelves[pair.low], shelves[pair.high]))

  expect crossings >= shelves.size - 1
}

fn fingerprint(shifts: [ShiftNumber]) -> u32 {
  var sum: u32 = 0
  for scene in shifts.flat_map(shift => whole_shift(shift)) {
    var numbers: List<Int> = [scene.answer.low, scene.answer.high, scene.meeting_time]
    for shelf in scene.shelves {
      for it in [shelf.start, shelf.velocity, shelf.facing] { numbers.extend([it.x, it.y]) }
      numbers.extend([shelf.half_length, shelf.half_width])
    }

    sum = crc32(sum, numbers.map(number => "{number}").join(" "))
  }

  sum
}

// Links have been shared, so this figure must never be brought up to date.
test "a link deals the scenes that it always has" {
  expect fingerprint([0, 1, 7, 8, 12, 41, 327, 2027, 123_456, 999_999]) == 1_289_968_271
}
