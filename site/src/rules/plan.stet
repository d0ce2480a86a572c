// A shift is nine scenes, which get harder. Its number fixes all of them, so it can be shared.
import random
import ./crossing { Kind, all_kinds }
import ./planner { Difficulty, lay_out }
import ./scene { Scene }

pub const scene_count = 9

pub type ShiftNumber = Int where 0 <= it <= 999_999
pub type SceneIndex = Int where 0 <= it < scene_count

pub const difficulties: List<Difficulty> = [
  Difficulty { shelf_count: 4, gap: 1_500_000 },
  Difficulty { shelf_count: 5, gap: 1_300_000 },
  Difficulty { shelf_count: 6, gap: 1_100_000 },
  Difficulty { shelf_count: 6, gap: 900_000 },
  Difficulty { shelf_count: 7, gap: 800_000 },
  Difficulty { shelf_count: 8, gap: 700_000 },
  Difficulty { shelf_count: 8, gap: 600_000 },
  Difficulty { shelf_count: 9, gap: 520_000 },
  Difficulty { shelf_count: 10, gap: 450_000 },
]

// Each kind of crossing is the answer once in a shift, so the summary compares like with like.
pub fn scene_of(shift: ShiftNumber, index: SceneIndex) -> Scene {
  var kinds = all_kinds(), dealer = random.stream(shift, scene_count)
  dealer.shuffle(edit kinds)
  var rng = random.stream(shift, index)
  lay_out(edit rng, difficulties[index], kinds[index])
}

// A scene to explain the game with. Its seed isn't any shift's number, so it gives nothing away.
pub fn sample_scene() -> Scene {
  var rng = random.new(-1)
  lay_out(edit rng, difficulties[4], Kind { angle: :square, speed: :uneven })
}
