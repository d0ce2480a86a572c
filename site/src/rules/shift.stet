// A whole game: the rounds that are over, and the one that's being played. The page only ever plays
// a round through a Shift, so the claims here carry the round's rules as far as the score.
import ./plan { ShiftNumber, scene_count, scene_of }
import ./round { Round, advanced, most_points, points_at, tapped }

pub type Shift {
  pub readonly number: ShiftNumber,
  pub readonly earlier: List<Round>,
  pub readonly round: Round,
}
  claim @earlier.size < scene_count
  claim every round in @earlier { round.is_at_rest() }

pub fn Shift.new(number: ShiftNumber) -> Shift {
  claim result.number == number and result.scene_number() == 1 and result.score() == 0
  claim identical(result.round, Round(scene_of(number, 0)))

  Shift { number, earlier: [], round: Round(scene_of(number, 0)) }
}

pub fn Shift.advance(edit self, milliseconds: Size) {
  claim identical(self, Shift { ..old self, round: advanced(old @round, milliseconds) })

  // Waiting never earns points, and never takes away those that were earned.
  claim @score() == old @score()

  @round.advance(milliseconds)
}

pub fn Shift.tap(edit self, index: Size) {
  claim identical(self, Shift { ..old self, round: tapped(old @round, index) })

  // Only the tap that completes the right pair changes the score, by what a call is then worth.
  spec answer = old @round.scene.answer
  spec is_right =
    old @round.held is some(other) and other != index and answer.has(other) and answer.has(index)
  claim @score() == old @score() + if is_right { points_at(@round.elapsed) } else { 0 }

  @round.tap(index)
}

pub fn Shift.let_go(edit self) {
  claim @round.held is none and @round.ending == old @round.ending
  claim identical(@round.scene, old @round.scene) and @round.elapsed == old @round.elapsed
  claim identical(self, Shift { ..old self, round: @round }) and @score() == old @score()

  @round.let_go()
}

// Counting from 1.
pub fn Shift.scene_number(self) -> Int { @earlier.size + 1 }
pub fn Shift.is_on_last_scene(self) -> Bool { @scene_number() == scene_count }

// Whether the score is final. The last scene's shelves may still be braking.
pub fn Shift.is_decided(self) -> Bool { @is_on_last_scene() and @round.ending is not none }

pub fn Shift.is_half_played(self) -> Bool {
  (not @earlier.is_empty() or @round.ending is not none) and not @is_decided()
}

pub fn Shift.rounds(self) -> List<Round> {
  claim result.size == @scene_number() and identical(result[@earlier.size], @round)
  claim every i, round in @earlier { identical(result[i], round) }

  @earlier + [@round]
}

pub fn Shift.score(self) -> Int {
  claim result == @rounds().sum(round => round.points())
  claim 0 <= result <= most_points * @scene_number()

  @earlier.sum(round => round.points()) + @round.points()
}

// A scene can't be skipped or played twice, and moving on leaves the score as it was.
pub fn Shift.move_on(edit self) {
  claim if old @round.is_at_rest() and old @scene_number() < scene_count {
    identical(@earlier, old @earlier + [old @round])
      and identical(@round, Round(scene_of(@number, @earlier.size)))
  } else {
    identical(self, old self)
  }

  claim @number == old @number and @score() == old @score()

  if not @round.is_at_rest() or @is_on_last_scene() { return }
  next = Round(scene_of(@number, @earlier.size + 1))
  @earlier.push(replace(edit @round, next))
}

// The score of a player who waits this long, and then taps these two shelves.
spec fn score_after_calling(shift: Shift, wait: Size, first: Size, second: Size) -> Int {
  var after = copy shift
  after.advance(wait)
  after.tap(first)
  after.tap(second)
  after.score()
}

// The rule as a player meets it, in any scene that has just begun.
pub proof fn only_the_right_pair_in_time_scores(
  shift: Shift,
  wait: Size,
  first: Size,
  second: Size,
) {
  require shift.round.elapsed == 0 and shift.round.held is none and shift.round.ending is none

  spec answer = shift.round.scene.answer
  spec gain = score_after_calling(shift, wait, first, second) - shift.score()
  claim if wait < 8000 and first != second and answer.has(first) and answer.has(second) {
    100 <= gain <= 1000 and gain == points_at(wait)
  } else {
    gain == 0
  }
}
