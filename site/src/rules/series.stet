// Nine scenes in a row: the rounds that are over, and the one that's being played. The page only
// ever plays a round through a Series, so the claims here carry the round's rules as far as the
// score.
import ./plan { scene_count }
import ./round { Round, advanced, most_points, points_at, tapped }
import ./scene { Scene }

pub type Series { pub readonly earlier: List<Round>, pub readonly round: Round }
  claim @earlier.size < scene_count
  claim every round in @earlier { round.is_at_rest() }

pub fn Series.new(take first: Scene) -> Series {
  claim result.scene_number() == 1 and result.score() == 0
  claim identical(result.round, Round(first))

  Series { earlier: [], round: Round(first) }
}

pub fn Series.advance(edit self, milliseconds: Size) {
  claim identical(self, Series { ..old self, round: advanced(old @round, milliseconds) })

  // Only the right call changes the score, as it stands, by what it was worth when it was
  // completed.
  spec answer = old @round.scene.answer
  claim @score() - old @score()
    == if old @round.choice is :calling(older, newer, since)
        and answer.has(older)
        and answer.has(newer)
        and @round.ending is not none {
          points_at(since)
        } else {
          0
        }

  @round.advance(milliseconds)
}

pub fn Series.tap(edit self, index: Size) {
  claim identical(self, Series { ..old self, round: tapped(old @round, index) })
  claim @score() == old @score()

  @round.tap(index)
}

pub fn Series.let_go(edit self) {
  claim @round.choice == :nothing and @round.ending == old @round.ending
  claim identical(@round.scene, old @round.scene) and @round.elapsed == old @round.elapsed
  claim identical(self, Series { ..old self, round: @round }) and @score() == old @score()

  @round.let_go()
}

// Counting from 1.
pub fn Series.scene_number(self) -> Int { @earlier.size + 1 }
pub fn Series.is_on_last_scene(self) -> Bool { @scene_number() == scene_count }

// Whether the score is final. The last scene's shelves may still be braking.
pub fn Series.is_decided(self) -> Bool { @is_on_last_scene() and @round.ending is not none }

pub fn Series.is_half_played(self) -> Bool {
  (not @earlier.is_empty() or @round.ending is not none) and not @is_decided()
}

pub fn Series.rounds(self) -> List<Round> {
  claim result.size == @scene_number() and identical(result[@earlier.size], @round)
  claim every i, round in @earlier { identical(result[i], round) }

  @earlier + [@round]
}

pub fn Series.score(self) -> Int {
  claim result == @rounds().sum(round => round.points())
  claim 0 <= result <= most_points * @scene_number()

  @earlier.sum(round => round.points()) + @round.points()
}

pub fn Series.can_move_on(self) -> Bool {
  claim result == (@round.is_at_rest() and @scene_number() < scene_count)

  @round.is_at_rest() and not @is_on_last_scene()
}

// A scene can't be skipped or played twice, and moving on leaves the score as it was.
pub fn Series.move_on(edit self, take next: Scene) {
  proved require @can_move_on()
  claim identical(@earlier, old @earlier + [old @round]) and identical(@round, Round(next))
  claim @score() == old @score()

  @earlier.push(replace(edit @round, Round(next)))
}

// The score of a player who waits this long, taps these two shelves, and lets the call stand.
spec fn score_after_calling(series: Series, wait: Size, first: Size, second: Size) -> Int {
  var after = copy series
  after.advance(wait)
  after.tap(first)
  after.tap(second)
  after.advance(750)
  after.score()
}

// The rule as a player meets it, in any scene that has just begun.
pub proof fn only_the_right_pair_in_time_scores(
  series: Series,
  wait: Size,
  first: Size,
  second: Size,
) {
  require series.round.elapsed == 0
    and series.round.choice == :nothing
    and series.round.ending is none

  spec answer = series.round.scene.answer
  spec gain = score_after_calling(series, wait, first, second) - series.score()
  claim if wait < 8000 and first != second and answer.has(first) and answer.has(second) {
    100 <= gain <= 1000 and gain == points_at(wait)
  } else {
    gain == 0
  }
}
