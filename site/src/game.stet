// The game's state: which screen is up, and the shift or the drill that's being played.
import router
import ./dealer
import ./device
import ./rules/crossing { Kind }
import ./rules/drill { Drill }
import ./rules/drill_scene { DrillLevel, DrillScene }
import ./rules/round { Verdict }
import ./rules/series { Series }
import ./rules/shift { Shift }
import ./rules/tally { all_judgments }
import ./saves
import ./sound

pub type Screen = title | drills | ready | playing | replay | summary | review(index: Int)

pub var screen = Screen.title

// Without a link, this is only a stand-in until `start` draws a number.
pub var shift = Shift(dealer.linked_number() else 0)
pub var is_from_link = dealer.linked_number() is not none
pub var was_new_best = false

// This is settled as each shift's first scene ends.
pub var is_repeat = false

// While there's a drill, the screens show that, and the shift is left alone.
pub var drill: Drill? = none
pub live series = if @drill is some(drill) { drill.series } else { @shift.series }

// The level that this tab's drill last left its kind at. Another tab may have moved it since.
pub var level_reached: DrillLevel = 3

// The drill's scene that's on the screen, if any is.
pub live drill_scene: DrillScene? = match (@drill, @screen) {
  (some(drill), :ready | :playing | :replay) => drill.dealt.last()
  (some(drill), :review(index)) => drill.dealt[index]
  else => none
}

// No shelf moves before it can be seen, and no answer is shown while a call can still be made.
tested claim if @screen == :ready {
  @series.round.elapsed == 0 and @series.round.choice == :nothing
}

tested claim if @screen is :replay | :summary | :review(_) { @series.round.is_at_rest() }
tested claim if @screen is :summary | :review(_) { @series.is_on_last_scene() }

// A shift is in the history from the moment that its score is final, since the tab may then close.
tested claim if @shift.series.is_decided() and not @is_repeat {
  saves.history.best_score >= @shift.series.score()
    and saves.history.shifts.has(all_judgments(@shift.series.rounds()))
}

// Only a whole shift is saved.
task ask_before_leaving {
  run while @shift.series.is_half_played()

  await router.ask_before_leaving("Leave this shift? Its scenes so far won't be kept.")
}

pub fn start() {
  sound.wake()
  if not @is_from_link { @shift = dealer.random_shift() }
  play_scene()
}

pub fn start_another() {
  // A link's shift number would otherwise stay in the address.
  router.replace("/")
  @drill = none
  @shift = dealer.random_shift()
  play_scene()
}

pub fn open_drills() { @screen = :drills }

// The grid is opened before anything has been played, or after it's over.
pub fn close_drills() {
  @screen = if @series.is_decided() { :summary } else { :title }
}

pub fn start_drill(kind: Kind) {
  sound.wake()
  @drill = dealer.new_drill(kind)
  play_scene()
}

fn change_series(change: fn(edit Series)) {
  if edit @drill is some(drill) { change(edit drill.series) } else { change(edit @shift.series) }
}

pub fn tap(index: Size) {
  if @screen != :playing { return }
  was_chosen = @series.round.is_chosen(index)
  change_series(it => it.tap(index))
  if @series.round.is_chosen(index) != was_chosen {
    sound.play(if was_chosen { :let_go } else { :hold })
  }
}

pub fn let_go() { change_series(it => it.let_go()) }

pub fn move_on() {
  if @screen != :replay { return }
  if @series.is_on_last_scene() {
    @screen = :summary
  } else {
    if @drill is some(drill) { @drill = dealer.moved_on(drill) } else { @shift.move_on() }
    play_scene()
  }
}

pub fn review(index: Int) { @screen = :review(index) }
pub fn end_review() { @screen = :summary }

action play_scene() {
  restart if running

  // The floor is empty during this pause, so the shelves are already at speed when they're first
  // seen.
  @screen = :ready
  await sleep(1200ms)
  var clock = await device.FrameClock.start()
  @screen = :playing
  while not @series.round.is_at_rest() {
    gap = await clock.tick()
    was_open = @series.round.ending is none
    change_series(it => it.advance(gap))
    if was_open and @series.round.verdict() is some(verdict) { conclude(verdict) }
  }

  @screen = :replay
}

// This runs once a scene, as the brakes come on.
fn conclude(verdict: Verdict) {
  if @drill is some(drill) {
    @level_reached = saves.move_level(drill)
  } else {
    if @series.scene_number() == 1 { @is_repeat = saves.remember(@shift.number) == :repeat }
    if @series.is_decided() { @was_new_best = not @is_repeat and saves.add_shift(@shift) }
  }

  sound.play(:verdict(verdict))
}
