// A whole game: a series whose scenes are fixed by its number.
import ./plan { ShiftNumber, scene_count, scene_of }
import ./round { Round }
import ./series { Series }

pub type Shift { pub readonly number: ShiftNumber, pub series: Series }

pub fn Shift.new(number: ShiftNumber) -> Shift {
  claim result.number == number and result.series.scene_number() == 1 and result.series.score() == 0
  claim identical(result.series.round, Round(scene_of(number, 0)))

  Shift { number, series: Series(scene_of(number, 0)) }
}

// A scene can't be skipped or played twice, and moving on leaves the score as it was.
pub fn Shift.move_on(edit self) {
  claim if old @series.round.is_at_rest() and old @series.scene_number() < scene_count {
    identical(@series.earlier, old @series.earlier + [old @series.round])
      and identical(@series.round, Round(scene_of(@number, @series.earlier.size)))
  } else {
    identical(self, old self)
  }

  claim @number == old @number and @series.score() == old @series.score()

  if @series.can_move_on() { @series.move_on(scene_of(@number, @series.scene_number())) }
}
