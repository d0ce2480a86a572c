// Nine scenes whose answers are all of one kind. The kind's level is saved, and other tabs can move
// it, so a drill is told the level for each scene, and says which way that scene moves it.
import ./crossing { Kind }
import ./drill_scene { DrillLevel, DrillScene, DrillSeed }
import ./plan { scene_count }
import ./progress { Step }
import ./round { Round }
import ./series { Series }

pub type Drill {
  pub readonly kind: Kind,
  // The scenes so far, including the one that's being played.
  pub readonly dealt: List<DrillScene>,
  pub series: Series,
}
  claim every scene in @dealt { scene.kind == @kind }

pub fn Drill.new(kind: Kind, level: DrillLevel, seed: DrillSeed) -> Drill {
  claim result.kind == kind and result.dealt.size == 1 and result.dealt[0].level == level
  claim result.series.scene_number() == 1
  claim identical(result.series.round, Round(result.dealt[0].scene))

  first = DrillScene.deal(seed, kind, level)
  Drill { kind, series: Series(first.scene), dealt: [first] }
}

pub fn Drill.move_on(edit self, level: DrillLevel, seed: DrillSeed) {
  claim if old @series.round.is_at_rest() and old @series.scene_number() < scene_count {
    @dealt.last() is some(next)
      and next.level == level
      and identical(@dealt, old @dealt + [next])
      and identical(@series.earlier, old @series.earlier + [old @series.round])
      and identical(@series.round, Round(next.scene))
  } else {
    identical(self, old self)
  }

  claim @kind == old @kind

  if not @series.can_move_on() { return }
  next = DrillScene.deal(seed, @kind, level)
  @series.move_on(next.scene)
  @dealt.push(next)
}

// How many right calls have come in a row, with the count starting again after every two.
spec fn streak(rounds: [Round]) -> Int {
  claim 0 <= result <= 1

  newest = rounds.last() else return 0
  if newest.verdict() == :spotted and streak(rounds[..rounds.size - 1]) == 0 { 1 } else { 0 }
}

// Which way the present scene moves the level, once it has ended.
pub fn Drill.step(self) -> Step? {
  spec verdict = @series.round.verdict()
  claim (result is none) == (@series.round.ending is none)
  claim (result == :down) == (verdict == :fooled or verdict == :too_late)
  claim (result == :up) == (verdict == :spotted and streak(@series.earlier) == 1)

  // The level never rises unless this call and the one before were both right.
  claim if result == :up {
    verdict == :spotted and @series.earlier.last() is some(before) and before.verdict() == :spotted
  }

  if (try @series.round.verdict()) != :spotted { return :down }
  var has_one = false
  for at, round in @series.earlier {
    invariant has_one == (streak(@series.earlier[..at]) == 1)

    has_one = round.verdict() == :spotted and not has_one
  }

  if has_one { :up } else { :stay }
}
