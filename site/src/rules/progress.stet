// How far the player has got with one kind of crossing, and which kind to drill next.
import json { Json }
import ./crossing { Kind, all_kinds }
import ./drill_scene { DrillLevel }
import ./tally { Judgment, of_kind }

const endings_kept = 10

// `endings` has the levels at which the newest finished drills ended, with the oldest first.
pub type Progress { pub readonly level: DrillLevel, pub readonly endings: List<DrillLevel> }
pub Progress is Json

pub fn Progress.new() -> Progress {
  claim result.level == 3 and result.endings.is_empty()

  Progress { level: 3, endings: [] }
}

// What the end of a scene does to the level.
pub type Step = up | stay | down

// Notes that one of this kind's scenes has ended, and returns the level that it leaves.
fn Progress.record(edit self, step: Step, is_last_scene: Bool) -> DrillLevel {
  claim result == @level
  claim @level - old @level == match step {
    :up => if old @level < 9 { 1 } else { 0 }
    :stay => 0
    :down => if old @level > 1 { -1 } else { 0 }
  }

  // Only a finished drill is listed. It goes last, and only the oldest are forgotten.
  claim if is_last_scene {
    @endings.size == min(old @endings.size + 1, 10)
      and @endings.last() == @level
      and every back in 1..@endings.size {
        @endings[@endings.size - 1 - back] == (old @endings)[old @endings.size - back]
      }
  } else {
    @endings == old @endings
  }

  @level = match step {
    :up => min(@level + 1, 9)
    :stay => @level
    :down => max(@level - 1, 1)
  }

  if is_last_scene {
    @endings.push(@level)
    if @endings.size > endings_kept { @endings.remove_range(0, @endings.size - endings_kept) }
  }

  @level
}

// What's saved of every kind's drills.
pub type Practice { kinds: Map<Kind, Progress> }
pub Practice is Json

pub fn Practice.new() -> Practice {
  claim every kind: Kind { result.of(kind) == Progress() }

  Practice { kinds: Map() }
}

pub fn Practice.of(self, kind: Kind) -> Progress { @kinds.get(kind) else Progress() }

spec fn recorded(progress: Progress, step: Step, is_last_scene: Bool) -> Progress {
  var after = copy progress
  _ = after.record(step, is_last_scene)
  after
}

pub fn Practice.record(edit self, kind: Kind, step: Step, is_last_scene: Bool) -> DrillLevel {
  claim @of(kind) == recorded((old self).of(kind), step, is_last_scene)
  claim result == @of(kind).level

  // Drilling one kind never touches another.
  claim every other: Kind { other == kind or @of(other) == (old self).of(other) }

  @kinds.get_or_insert(kind, Progress()).record(step, is_last_scene)
}

// A kind, its level, and how many of its collisions have been missed in the history.
pub data Standing { kind: Kind, level: DrillLevel, misses: Size }

pub fn standings(judged: [Judgment], practice: Practice) -> List<Standing> {
  claim result.size == 9
  claim every kind: Kind {
    result[3 * Int(kind.angle) + Int(kind.speed)]
      == Standing { kind, level: practice.of(kind).level, misses: of_kind(judged, kind).missed }
  }

  all_kinds().map(kind => {
    Standing { kind, level: practice.of(kind).level, misses: of_kind(judged, kind).missed }
  })
}

spec fn is_needed_more(a: Standing, b: Standing) -> Bool {
  if a.misses != b.misses { return a.misses > b.misses }
  if a.level != b.level { return a.level < b.level }
  if a.kind.angle != b.kind.angle { return Int(a.kind.angle) < Int(b.kind.angle) }

  Int(a.kind.speed) < Int(b.kind.speed)
}

pub fn suggested(all: [Standing]) -> Standing? {
  claim (result is none) == every it in all { it.misses == 0 }
  claim if result is some(best) {
    all.has(best) and every other in all { not is_needed_more(other, best) }
  }

  // Nobody is sent to drill a kind that they've never missed.
  claim if result is some(best) { best.misses > 0 }

  all
    .filter(it => it.misses > 0)
    .min_by(it => (-Int(it.misses), it.level, Int(it.kind.angle), Int(it.kind.speed)))
}
