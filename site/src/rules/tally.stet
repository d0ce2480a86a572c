// Works out which crossing angles and speed differences fool the player.
import json { Json }
import ./crossing { AngleBand, Crossing, Kind, SpeedBand, is_in_angle_band, is_in_speed_band }
import ./report { crossing_of }
import ./round { Round }

// There are two ways to be fooled: by a collision course that looked safe, and by a safe pair that
// looked like one.
pub table Mark | label: Str {
  spotted      | "Collision spotted"
  missed       | "Collision missed"
  false_alarm  | "False alarm"
}

pub data Judgment { crossing: Crossing, mark: Mark }
pub Judgment is Json
pub Mark is Json

// A wrong call is two judgments, since it both misses one pair and blames another.
pub fn judgments(round: Round) -> List<Judgment> {
  claim if round.ending is none { result.is_empty() }
  claim if round.verdict() == :spotted { result.size == 1 and result[0].mark == :spotted }
  claim if round.verdict() == :too_late { result.size == 1 and result[0].mark == :missed }
  claim if round.verdict() == :fooled {
    result.size == 2 and result[0].mark == :missed and result[1].mark == :false_alarm
  }

  // Each is filed under the pair that it's about.
  claim if round.ending is not none {
    result[0].crossing == crossing_of(round.scene, round.scene.answer)
  }

  claim if round.call() is some(call) and call != round.scene.answer {
    result[1].crossing == crossing_of(round.scene, call)
  }

  ending = round.ending else return []
  real = crossing_of(round.scene, round.scene.answer)
  match ending.call {
    none => [Judgment { crossing: real, mark: :missed }]
    some(call) if call == round.scene.answer => [Judgment { crossing: real, mark: :spotted }]
    some(call) => [
      Judgment { crossing: real, mark: :missed },
      Judgment { crossing: crossing_of(round.scene, call), mark: :false_alarm },
    ]
  }
}

// What the summary counts, and the history keeps, for these rounds.
pub fn all_judgments(rounds: [Round]) -> List<Judgment> {
  claim every round in rounds {
    every judgment in judgments(round) { result.has(judgment) }
  }

  claim result.count(it => it.mark == :spotted) == rounds.count(it => it.verdict() == :spotted)
  claim result.count(it => it.mark == :missed)
    == rounds.count(it => it.verdict() == :fooled or it.verdict() == :too_late)
  claim result.count(it => it.mark == :false_alarm) == rounds.count(it => it.verdict() == :fooled)

  rounds.flat_map(judgments)
}

pub data Tally { spotted: Size, missed: Size, false_alarms: Size }

pub fn Tally.of(judged: [Judgment]) -> Tally {
  claim result.total() == judged.size
  claim result.mistakes() == judged.count(it => it.mark != :spotted)
  claim result.collisions() == judged.count(it => it.mark != :false_alarm)

  Tally {
    spotted: judged.count(it => it.mark == :spotted),
    missed: judged.count(it => it.mark == :missed),
    false_alarms: judged.count(it => it.mark == :false_alarm),
  }
}

pub fn Tally.mistakes(self) -> Int { Int(@missed) + @false_alarms }
pub fn Tally.total(self) -> Int { @mistakes() + @spotted }
pub fn Tally.collisions(self) -> Int { Int(@missed) + @spotted }

// From 0 to 1, and 0 if there were no collisions. False alarms are left out, since they'd count
// against whichever bands the decoys are most often in.
pub fn Tally.share_missed(self) -> F64 { F64(@missed) / F64(max(@collisions(), 1)) }

// Whether the tally counts exactly the judgments whose crossings pass the test.
spec fn counts(tally: Tally, judged: [Judgment], is_in: fn(Crossing) -> Bool) -> Bool {
  tally.spotted == judged.count(it => is_in(it.crossing) and it.mark == :spotted)
    and tally.missed == judged.count(it => is_in(it.crossing) and it.mark == :missed)
    and tally.false_alarms == judged.count(it => is_in(it.crossing) and it.mark == :false_alarm)
}

// Whether no judgment is left out of the three tallies, or counted in two.
spec fn count_each_once(tallies: [Tally], judged: [Judgment]) -> Bool {
  tallies.size == 3
    and tallies[0].spotted + tallies[1].spotted + tallies[2].spotted
      == judged.count(it => it.mark == :spotted)
    and tallies[0].missed + tallies[1].missed + tallies[2].missed
      == judged.count(it => it.mark == :missed)
    and tallies[0].false_alarms + tallies[1].false_alarms + tallies[2].false_alarms
      == judged.count(it => it.mark == :false_alarm)
}

pub fn by_angle(judged: [Judgment]) -> List<Tally> {
  claim count_each_once(result, judged)
  claim every band: AngleBand {
    counts(result[Int(band)], judged, it => is_in_angle_band(it, band))
  }

  AngleBand.all.map(band => of_angle(judged, band))
}

fn of_angle(judged: [Judgment], band: AngleBand) -> Tally {
  claim counts(result, judged, it => is_in_angle_band(it, band))

  Tally.of(judged.filter(it => it.crossing.kind().angle == band))
}

pub fn by_speed(judged: [Judgment]) -> List<Tally> {
  claim count_each_once(result, judged)
  claim every band: SpeedBand {
    counts(result[Int(band)], judged, it => is_in_speed_band(it, band))
  }

  SpeedBand.all.map(band => of_speed(judged, band))
}

fn of_speed(judged: [Judgment], band: SpeedBand) -> Tally {
  claim counts(result, judged, it => is_in_speed_band(it, band))

  Tally.of(judged.filter(it => it.crossing.kind().speed == band))
}

pub fn of_kind(judged: [Judgment], kind: Kind) -> Tally {
  claim counts(
    result,
    judged,
    it => is_in_angle_band(it, kind.angle) and is_in_speed_band(it, kind.speed),
  )

  Tally.of(judged.filter(it => it.crossing.kind() == kind))
}

// Whether a greater share of the first tally's collisions were missed. The two fractions are
// compared as odds, missed to spotted, and so in another way than the code does.
spec fn fooled_more(a: Tally, b: Tally) -> Bool { a.missed * b.spotted > b.missed * a.spotted }

spec fn has_miss(tally: Tally) -> Bool { tally.missed > 0 }

spec fn fooled_most(tally: Tally, all: [Tally]) -> Bool {
  has_miss(tally) and every other in all { not fooled_more(other, tally) }
}

// Whether the player missed a collision in this band, and a greater share of them in no other.
pub fn is_worst(tally: Tally, all: [Tally]) -> Bool {
  claim result == fooled_most(tally, all)

  // Nobody is told that they're fooled by collisions that they always spotted.
  claim if result { tally.missed > 0 }

  tally.missed > 0
    and all.all(other => other.missed * tally.collisions() <= tally.missed * other.collisions())
}

// The places of the worst bands. There are several in a tie, and none if nothing was missed.
pub fn worst(all: [Tally]) -> List<Int> {
  claim every place: Int {
    result.has(place) == (0 <= place < all.size and fooled_most(all[place], all))
  }

  claim every i in 1..result.size { result[i - 1] < result[i] }

  // Nobody who missed a collision is told that nothing fooled them.
  claim result.is_empty() == every tally in all { not has_miss(tally) }

  proof some_band_is_worst(all)
  List.filled_by(all.size, i => Int(i)).filter(i => is_worst(all[i], all))
}

// The place of a band that no other beats, if any had a miss.
spec fn leader(all: [Tally]) -> Int? {
  claim if result is some(place) { 0 <= place < all.size }

  newest = try all.last()
  earlier = leader(all[..all.size - 1])
  if earlier is some(place) and not fooled_more(newest, all[place]) { return place }
  if has_miss(newest) { all.size - 1 } else { none }
}

proof fn some_band_is_worst(all: [Tally]) {
  claim if leader(all) is some(place) {
    fooled_most(all[place], all)
  } else {
    every tally in all { not has_miss(tally) }
  }

  if not all.is_empty() { some_band_is_worst(all[..all.size - 1]) }
}
