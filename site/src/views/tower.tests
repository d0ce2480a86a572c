import ../rules/plan { ShiftNumber, scene_of }
import ../rules/report { highlights, replay_span }

type Degrees = Int where 0 <= it < 360
type Percent = Int where 0 <= it <= 100

fn distance(a: Patch, b: Patch) -> F64 { (a.center - b.center).length() }

// letters.tests reads a few scenes back from the page, and this tries many more.
test "in any replay, a letter is clear of the others and near its own shelf" (
  shift: ShiftNumber,
  turn: Degrees,
  played: Percent,
  is_upright: Bool,
  is_flat: Bool,
) {
  scene = scene_of(shift, 8)
  span = replay_span(highlights(scene, Pair.between(0, 1)))
  camera = Camera { is_upright, lift: if is_flat { 0.0 } else { 1.0 }, turn: F64(turn), span }
  flags = flags_of(scene, scene.shelves.map(exit_time), camera, span * played / 100)
  width = 2.0 * flag_radius(camera)

  expect is_flat or flags.size == 10
  for flag in flags {
    expect distance(flag.place, flag.home) < 3.0 * width
    for other in flags.filter(it => it.index != flag.index) {
      expect distance(flag.place, other.place) > width and distance(flag.place, other.home) > width
    }
  }
}
