// How far the player has got with each kind of crossing, and which kind to drill next.
import json { Json }
import ./crossing { Kind, all_kinds }
import ./drill_scene { DrillLevel }
import ./tally { Judgment, of_kind }

const endings_kept = 10

// One kind's level, and the levels at which its newest finished drills ended, oldest first.
pub type KindProgress { pub readonly level: DrillLevel, pub readonly endings: List<DrillLevel> }
pub KindProgress is Json

pub fn KindProgress.new() -> KindProgress {
  claim result.level == 3 and result.endings.is_empty()

  KindProgress { level: 3, endings: [] }
}

// What the end of a scene does to the level.
pub type Step = up | stay | down

// Notes that one of this kind's scenes has ended, and returns the level that it leaves.
fn KindProgress.record(edit self, step: Step, is_last_scene: Bool) -> DrillLevel {
  claim result == @level
  claim @level - old @level == match step {
    :up => if old @level < 9 { 1 } else { 0 }
    :stay => 0
    :down => if old @level > 1 { -1 } else { 0 }
  }

  // Only a finished drill is listed. It goes last, and only the oldest are forgotten.
  claim if is_last_scene {
    @endings.size == min(old @endings.size + 1, 10)
      and @endings.last() == @level
      and every back in 1..@endings.size {
        @endings[@endings.size - 1 - back] == (old @endings)[old @endings.size - back]
      }
  } else {
    @endings == old @endings
  }

  @level = match step {
    :up => min(@level + 1, 9)
    :stay => @level
    :down => max(@level - 1, 1)
  }

  if is_last_scene {
    @endings.push(@level)
    if @endings.size > endings_kept { @endings.remove_range(0, @endings.size - endings_kept) }
  }

  @level
}

// The progress of all nine kinds, which is what's saved of drills.
pub type ProgressByKind { kinds: Map<Kind, KindProgress> }
pub ProgressByKind is Json

pub fn ProgressByKind.new() -> ProgressByKind {
  claim every kind: Kind { result.of(kind) == KindProgress() }

  ProgressByKind { kinds: Map() }
}

pub fn ProgressByKind.of(self, kind: Kind) -> KindProgress { @kinds.get(kind) else KindProgress() }

spec fn recorded(progress: KindProgress, step: Step, is_last_scene: Bool) -> KindProgress {
  var after = copy progress
  _ = after.record(step, is_last_scene)
  after
}

pub fn ProgressByKind.record(edit self, kind: Kind, step: Step, is_last_scene: Bool) -> DrillLevel {
  claim @of(kind) == recorded((old self).of(kind), step, is_last_scene)
  claim result == @of(kind).level

  // Drilling one kind never touches another.
  claim every other: Kind { other == kind or @of(other) == (old self).of(other) }

  @kinds.get_or_insert(kind, KindProgress()).record(step, is_last_scene)
}

// A kind, its level, and how many of its collisions have been missed in the history.
pub data Standing { kind: Kind, level: DrillLevel, misses: Size }

pub fn standings(judged: [Judgment], by_kind: ProgressByKind) -> List<Standing> {
  claim result.size == 9
  claim every kind: Kind {
    result[3 * Int(kind.angle) + Int(kind.speed)]
      == Standing { kind, level: by_kind.of(kind).level, misses: of_kind(judged, kind).missed }
  }

  all_kinds().map(kind => {
    Standing { kind, level: by_kind.of(kind).level, misses: of_kind(judged, kind).missed }
  })
}

spec fn is_needed_more(a: Standing, b: Standing) -> Bool {
  if a.misses != b.misses { return a.misses > b.misses }
  if a.level != b.level { return a.level < b.level }
  if a.kind.angle != b.kind.angle { return Int(a.kind.angle) < Int(b.kind.angle) }

  Int(a.kind.speed) < Int(b.kind.speed)
}

pub fn suggested(all: [Standing]) -> Standing? {
  claim (result is none) == every it in all { it.misses == 0 }
  claim if result is some(best) {
    all.has(best) and every other in all { not is_needed_more(other, best) }
  }

  // Nobody is sent to drill a kind that they've never missed.
  claim if result is some(best) { best.misses > 0 }

  all
    .filter(it => it.misses > 0)
    .min_by(it => (-Int(it.misses), it.level, Int(it.kind.angle), Int(it.kind.speed)))
}
