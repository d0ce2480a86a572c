import ../rules/approach { between }
import ../rules/pair { all_pairs }
import ../rules/plan { SceneIndex, ShiftNumber, scene_of }
import ../rules/report { highlights }
import ../rules/warehouse { is_on_floor }

test "a pair is said to clear by its gap, unless the floor's edge cut the measuring short" (
  shift: ShiftNumber,
  index: SceneIndex,
  choice: u8,
) {
  set_time_limit(120s)
  scene = scene_of(shift, index)
  pairs = all_pairs(scene.shelves.size)

  for found in highlights(scene, pairs[Int(choice) % pairs.size])[1..] {
    (a, b) = (scene.shelves[found.pair.low], scene.shelves[found.pair.high])
    (time, gap) = (found.approach.time, found.approach.gap())
    expect how_it_missed(found).contains(meters(gap))
    if how_it_missed(found).contains("clear by") {
      expect 60.all_below(second => between(a, b, 1000 * second).gap() > gap - 0.001)
    } else {
      expect between(a, b, time + 1).gap() < gap
      expect not is_on_floor(a, time + 1, 0) or not is_on_floor(b, time + 1, 0)
    }
  }
}
