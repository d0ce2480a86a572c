// The shift or the drill that's being played, and the clock and the taps that move it along.
import router
import ./dealer
import ./device { FrameClock }
import ./rules/drill { Drill }
import ./rules/drill_scene { DrillLevel }
import ./rules/round { Round }
import ./rules/series { Series }
import ./rules/shift { Shift }
import ./rules/tally { all_judgments }
import ./saves
import ./sound

// How a play of a shift counts. That's settled as its first scene ends, and one that counts becomes
// a new best if it beats the best score as its last scene ends.
pub type Credit = unsettled | repeat | counted | new_best

// `level_reached` is where this drill last left its kind's level. Another tab may have moved that
// since.
pub type Session =
  | shift(shift: Shift, credit: Credit)
  | drill(drill: Drill, level_reached: DrillLevel)

fn Session.series(self) -> edit Series {
  match edit self {
    :shift(shift, _) => shift.series
    :drill(drill, _) => drill.series
  }
}

// There's none until the player starts something, and it then lasts until they start the next.
pub var current: Session? = none
pub live series: Series? = @current?.series()

// A shift is in the history from the moment that its score is final, since the tab may then close.
tested claim if @current is some(:shift(shift, credit))
    and shift.series.is_decided()
    and credit != :repeat {
  saves.history.best_score >= shift.series.score()
    and saves.history.shifts.has(all_judgments(shift.series.rounds()))
}

// Only a whole shift is saved.
task ask_before_leaving {
  run while @current is some(:shift(shift, _)) and shift.series.is_half_played()

  await router.ask_before_leaving("Leave this shift? Its scenes so far won't be kept.")
}

pub fn begin_shift(take shift: Shift) { @current = :shift(shift, :unsettled) }
pub fn begin_drill(take drill: Drill) { @current = :drill(drill, drill.dealt[0].level) }

pub fn move_on() {
  if edit @current is some(:shift(shift, _)) { shift.move_on() }
  if @current is some(:drill(drill, level)) { @current = :drill(dealer.moved_on(drill), level) }
}

fn round() -> Round { @series?.round else panic("nothing is being played") }

fn change_series(change: fn(edit Series)) {
  if edit @current is some(current) { change(edit current.series()) }
}

pub fn tap(index: Size) {
  was_chosen = round().is_chosen(index)
  change_series(it => it.tap(index))
  if round().is_chosen(index) != was_chosen {
    sound.play(if was_chosen { :let_go } else { :hold })
  }
}

pub fn let_go() { change_series(it => it.let_go()) }

// Runs the scene a frame at a time, until its shelves are at rest.
pub fn run_scene(edit clock: FrameClock) {
  while not round().is_at_rest() {
    gap = await clock.tick()
    was_open = round().verdict() is none
    change_series(it => it.advance(gap))
    if was_open and round().verdict() is some(verdict) {
      save_result()
      sound.play(:verdict(verdict))
    }
  }
}

// This runs once a scene, as the brakes come on.
fn save_result() {
  @current = match @current else return {
    :shift(shift, credit) => :shift(shift, save_shift(shift, credit))
    :drill(drill, _) => :drill(drill, saves.move_level(drill))
  }
}

// Returns the credit that the scene's end leaves.
fn save_shift(shift: Shift, credit: Credit) -> Credit {
  if credit == :unsettled {
    return if saves.remember(shift.number) == :repeat { :repeat } else { :counted }
  }

  if credit == :repeat or not shift.series.is_decided() { return credit }
  is_new_best = saves.add_shift(shift)
  if is_new_best { :new_best } else { :counted }
}
