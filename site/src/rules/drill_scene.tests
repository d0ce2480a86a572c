import ./approach { between }
import ./crossing { all_kinds, speed }
import ./plan { paths_cross, scene_count, scene_of }
import ./warehouse { exit_time, last_stop }

// Level N has the shelves and the least gap of a shift's scene N. They're written out here, so that
// a slip in plan.stet shows.
const shelf_counts = [4, 5, 6, 6, 7, 8, 8, 9, 10]
const least_gaps = [1.5, 1.3, 1.1, 0.9, 0.8, 0.7, 0.6, 0.52, 0.45]

fn gap_at(scene: Scene, pair: Pair, time: Int) -> F64 {
  between(scene.shelves[pair.low], scene.shelves[pair.high], time).gap()
}

// This steps through time, where the replay searches.
fn narrowest(scene: Scene, pair: Pair) -> F64 {
  end = min(exit_time(scene.shelves[pair.low]), exit_time(scene.shelves[pair.high]))
  var least = gap_at(scene, pair, end)
  for time in 8000..end by 20 { least = min(least, gap_at(scene, pair, time)) }

  least
}

fn expect_every_rule(seed: DrillSeed, kind: Kind, level: DrillLevel) {
  dealt = DrillScene.deal(seed, kind, level)
  (scene, look_alike, least) = (dealt.scene, dealt.look_alike, least_gaps[level - 1])
  pairs = all_pairs(scene.shelves.size)

  expect scene.shelves.size == shelf_counts[level - 1]
  expect [scene.answer, look_alike].all(pair => crossing_of(scene, pair).kind() == kind)
  expect Set.of([scene.answer.low, scene.answer.high, look_alike.low, look_alike.high]).size == 4
  expect gap_at(scene, look_alike, 8001) < gap_at(scene, look_alike, 8000)
  expect narrowest(scene, look_alike) <= 1.5 * least + 0.001

  // These are the rules that plan.tests has for a shift's scenes.
  expect pairs.all(pair => pair == scene.answer or gap_of(scene, pair) >= least - 0.001)
  expect 0.24 <= gap_at(scene, scene.answer, last_stop) <= 0.5
  expect pairs.count(pair => paths_cross(scene.shelves[pair.low], scene.shelves[pair.high]))
    >= scene.shelves.size - 1
}

test "each of the nine kinds can be dealt at each of the nine levels" {
  expect_every_rule(1_000_000, all_kinds()[each(0..9)], each(1..=9))
}

test "any drill scene keeps a shift's rules, and has a look-alike" (
  seed: DrillSeed,
  kind: Kind,
  level: DrillLevel,
) {
  set_time_limit(120s)
  expect_every_rule(seed, kind, level)
}

test "at level 1 of side-on, lopsided, the other two shelves miss by 1.5 to 2.25 m" (
  seed: DrillSeed,
) {
  dealt = DrillScene.deal(seed, Kind { angle: :square, speed: :lopsided }, 1)
  for pair in [dealt.scene.answer, dealt.look_alike] {
    crossing = crossing_of(dealt.scene, pair)
    expect 60 <= crossing.degrees <= 119 and crossing.speed_gap >= 55
  }

  expect dealt.scene.shelves.size == 4 and 1.5 <= gap_of(dealt.scene, dealt.look_alike) <= 2.25
}

test "letters, angle or speeds pick the answer over its look-alike two times in three at most" {
  set_time_limit(120s)
  kind = all_kinds()[each(0..9)]
  dealt = List.filled_by(300, i => DrillScene.deal(1_000_000 + i, kind, 1))
  for clue in 0..4 {
    guessed = dealt.count(it => {
      clues(it.scene, it.scene.answer)[clue] > clues(it.scene, it.look_alike)[clue]
    })

    expect 105 <= guessed <= 195
  }
}

fn clues(scene: Scene, pair: Pair) -> List<F64> {
  (a, b) = (speed(scene.shelves[pair.low]), speed(scene.shelves[pair.high]))
  [F64(pair.low), F64(crossing_of(scene, pair).degrees), min(a, b), (a - b).abs()]
}

test "a seed can't be a shift's number, and its scene shares no shelf with those shifts" {
  expect DrillSeed.of(999_999) is none and DrillSeed.of(-1) is none
  shift = each(0, 7, 999_999)
  for index in 0..scene_count {
    real = scene_of(shift, index)
    kind = crossing_of(real, real.answer).kind()
    dealt = DrillScene.deal(1_000_000 + shift, kind, index + 1).scene
    expect not dealt.shelves.any(shelf => real.shelves.has(shelf))
  }
}
