// Which screen is up, and how the player gets from one to the next.
import router
import ./dealer
import ./device
import ./rules/crossing { Kind }
import ./rules/drill_scene { DrillScene }
import ./rules/shift { Shift }
import ./session
import ./sound

pub type Screen = title | drills | ready | playing | replay | summary | review(index: Int)

pub var screen = Screen.title

// The drill's scene that's on the screen, if any is.
pub live drill_scene: DrillScene? = match (session.current, @screen) {
  (some(:drill(drill, _)), :ready | :playing | :replay) => drill.dealt.last()
  (some(:drill(drill, _)), :review(index)) => drill.dealt[index]
  else => none
}

// No shelf moves before it can be seen, and no answer is shown while a call can still be made.
tested claim if @screen == :ready {
  session.series?.round is some(round) and round.elapsed == 0 and round.choice == :nothing
}

tested claim if @screen is :replay | :summary | :review(_) {
  session.series is some(series) and series.round.is_at_rest()
}

tested claim if @screen is :summary | :review(_) {
  session.series is some(series) and series.is_on_last_scene()
}

pub fn start_shift(linked: Shift?) {
  sound.wake()
  session.begin_shift(linked else dealer.random_shift())
  play_scene()
}

pub fn start_another() {
  // A link's shift number would otherwise stay in the address.
  router.replace("/")
  session.begin_shift(dealer.random_shift())
  play_scene()
}

pub fn start_drill(kind: Kind) {
  sound.wake()
  session.begin_drill(dealer.new_drill(kind))
  play_scene()
}

pub fn open_drills() { @screen = :drills }

// The grid is opened before anything has been played, or after it's over.
pub fn close_drills() {
  @screen = if session.current is none { :title } else { :summary }
}

pub fn tap(index: Size) {
  if @screen == :playing { session.tap(index) }
}

pub fn review(index: Int) { @screen = :review(index) }

// A review is of a series that's over, so it too leads to the summary.
pub fn leave_replay() {
  if @screen is not :replay | :review(_) { return }
  if session.series?.is_on_last_scene() == true {
    @screen = :summary
  } else {
    session.move_on()
    play_scene()
  }
}

action play_scene() {
  restart if running

  // The floor is empty during this pause, so the shelves are already at speed when they're first
  // seen.
  @screen = :ready
  await sleep(1200ms)
  var clock = await device.FrameClock.start()
  @screen = :playing
  await session.run_scene(edit clock)
  @screen = :replay
}
