import ./crossing { Kind }
import ./drill_scene { DrillScene }
import ./plan { SceneIndex, ShiftNumber, scene_of }
import ./samples { gliding, scene_of_three, three_shelves }

test "the collision comes first, and then the misses from the narrowest" {
  shown = highlights(scene_of_three(), Pair.between(1, 2))

  expect shown.map(found => (found.pair.low, found.pair.high, found.is_collision))
    == [(0, 1, true), (0, 2, false), (1, 2, false)]
  expect shown[0].approach.time == 10_000
    and shown[0].approach.middle() == Point { x: 12.0, y: 8.0 }
  expect shown[0].crossing == Crossing { degrees: 90, speed_gap: 30 }
  expect shown[1].approach.gap().is_near(0.7, 1e-6)
  expect replay_span(shown) == 12_000
}

test "a wide miss isn't shown unless it was called" {
  expect highlights(scene_of_three(), none).map(found => found.pair)
    == [Pair.between(0, 1), Pair.between(0, 2)]
}

test "a pair that only moves apart is shown only if it was called" {
  scene = Scene.checked(
    three_shelves() + [gliding(14_000, 1000, 500, 0)],
    Pair.between(0, 1),
    10_000,
  ) else panic("the sample isn't a scene")
  apart = Pair.between(1, 3)

  expect not highlights(scene, none).any(found => found.pair == apart)
  expect highlights(scene, apart).count(found => found.pair == apart) == 1
}

test "whichever pair is called, it's shown once, beside the four narrowest misses" {
  scene = scene_of(7, 8)
  usual = highlights(scene, none).map(found => found.pair)
  expect usual.size == 5

  for call in all_pairs(10) {
    shown = highlights(scene, call).map(found => found.pair)
    expect shown.count(pair => pair == call) == 1 and usual.all(pair => shown.has(pair))
  }
}

test "calling a pair that only moves apart doesn't push a near miss off the list" {
  scene = scene_of(0, 3)
  shown = highlights(scene, Pair.between(0, 3))

  expect highlights(scene, none).size == 5 and shown.size == 6
}

test "in any scene, the four narrowest near misses are shown, and a call only adds its own pair" (
  shift: ShiftNumber,
  index: SceneIndex,
) {
  set_time_limit(120s)
  scene = scene_of(shift, index)
  decoys = all_pairs(scene.shelves.size)
    .filter(pair => pair != scene.answer)
    .map(pair => (pair, closest(scene.shelves[pair.low], scene.shelves[pair.high])))
    .sorted_by(it => it.1.gap().ordered_bits())
  near = decoys.filter(it => it.1.time > 0 and it.1.gap() <= 2.5).map(it => it.0)
  narrowest = near[..min(near.size, 4)]

  // The calls that compete for a place, and the widest.
  for (call, _) in decoys[..min(decoys.size, 6)].list() + decoys[decoys.size - 1..].list() {
    misses = decoys.map(it => it.0).filter(pair => narrowest.has(pair) or pair == call)
    expect highlights(scene, call).map(found => found.pair) == [scene.answer] + misses
  }
}

test "a look-alike is listed and marked once, even if four other misses are narrower" {
  set_time_limit(120s)
  var crowded_out = 0
  for seed in 1_000_000..1_000_040 {
    dealt = DrillScene.deal(seed, Kind { angle: :square, speed: :matched }, 9)
    usual = highlights(dealt.scene, none).map(found => found.pair)
    if not usual.has(dealt.look_alike) { crowded_out += 1 }

    for call in [none, some(dealt.look_alike), some(dealt.scene.answer)] {
      shown = highlights(dealt.scene, call, look_alike: dealt.look_alike)
      [marked] = shown.filter(found => found.is_look_alike) else panic("one should be marked")
      expect marked.pair == dealt.look_alike and 0.45 <= marked.approach.gap() <= 0.675
      expect shown.map(found => found.pair)
        == if usual.has(marked.pair) { usual } else { usual + [marked.pair] }
    }
  }

  expect crowded_out > 0
}
