// A whole game: the rounds that are over, and the one that's being played.
import ./plan { ShiftNumber, scene_count, scene_of }
import ./round { Round }

pub type Shift {
  pub readonly number: ShiftNumber,
  pub readonly earlier: List<Round>,
  pub readonly round: Round,
}
  claim @earlier.size < scene_count
  claim every round in @earlier { round.is_at_rest() }

pub fn Shift.new(number: ShiftNumber) -> Shift {
  Shift { number, earlier: [], round: Round(scene_of(number, 0)) }
}

pub fn Shift.advance(edit self, milliseconds: Size) { @round.advance(milliseconds) }
pub fn Shift.tap(edit self, index: Size) { @round.tap(index) }
pub fn Shift.let_go(edit self) { @round.let_go() }

// Counting from 1.
pub fn Shift.scene_number(self) -> Int { @earlier.size + 1 }
pub fn Shift.is_on_last_scene(self) -> Bool { @scene_number() == scene_count }
pub fn Shift.rounds(self) -> List<Round> { @earlier + [@round] }
pub fn Shift.score(self) -> Int { @earlier.sum(round => round.points()) + @round.points() }

// A scene can't be skipped, and moving on leaves the score as it was.
pub fn Shift.move_on(edit self) {
  claim if not old @round.is_at_rest() { identical(self, old self) }
  claim @score() == old @score()

  if not @round.is_at_rest() or @is_on_last_scene() { return }
  next = Round(scene_of(@number, @earlier.size + 1))
  @earlier.push(replace(edit @round, next))
}
