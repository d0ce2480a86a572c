// The game's state: which screen is up, and the shift that's being played.
import router
import storage
import ./device
import ./rules/history { History }
import ./rules/plan { ShiftNumber }
import ./rules/seen { Seen }
import ./rules/shift { Shift }
import ./rules/tally { all_judgments }
import ./sound

pub type Screen = title | ready | playing | replay | summary | review(index: Int)

pub var screen = Screen.title

// Without a link, this is only a stand-in until `start` draws a number.
pub var shift = Shift(linked_number() else 0)
pub live series = @shift.series
pub var is_from_link = linked_number() is not none
pub var is_new_best = false

// This is settled as each shift's first scene ends.
pub var is_repeat = false

// No shelf moves before it can be seen, and no answer is shown while a call can still be made.
tested claim if @screen == :ready { @series.round.elapsed == 0 and @series.round.held is none }
tested claim if @screen is :replay | :summary | :review(_) { @series.round.is_at_rest() }
tested claim if @screen is :summary | :review(_) { @series.is_on_last_scene() }

live saved = storage.slot("which-shelves-will-meet.history", History {})
pub live history = @saved.value

// The numbers have their own slot, so that saving one can't undo another tab's finished shift.
live saved_numbers = storage.slot("which-shelves-will-meet.seen", Seen())
pub live seen = @saved_numbers.value

// A shift is in the history from the moment that its score is final, since the tab may then close.
tested claim if @series.is_decided() and not @is_repeat {
  @history.best_score >= @series.score() and @history.shifts.has(all_judgments(@series.rounds()))
}

// Only a whole shift is saved.
task ask_before_leaving {
  run while @series.is_half_played()

  await router.ask_before_leaving("Leave this shift? Its scenes so far won't be kept.")
}

fn linked_number() -> ShiftNumber? { ShiftNumber.of(try (try router.query("shift")).to_int()) }

fn random_number(avoided: Seen) -> ShiftNumber {
  claim not avoided.has(result)

  loop {
    number = Random.below(1_000_000)
    if not avoided.has(number) { return number }
  }
}

fn deal_at_random() {
  @saved_numbers.read_again()
  @shift = Shift(random_number(@seen))
}

pub fn start() {
  sound.wake()
  if not @is_from_link { deal_at_random() }
  play_scene()
}

pub fn start_another() {
  // A link's shift number would otherwise stay in the address.
  router.replace("/")
  deal_at_random()
  play_scene()
}

pub fn tap(index: Size) {
  if @screen != :playing or @series.round.ending is not none { return }
  was_held = @series.round.held
  @shift.series.tap(index)
  if @series.round.verdict() is some(verdict) {
    conclude(if verdict == :spotted { :spotted } else { :fooled })
  } else if @series.round.held != was_held {
    sound.play(if was_held is none { :hold } else { :let_go })
  }
}

pub fn let_go() { @shift.series.let_go() }

pub fn move_on() {
  if @screen != :replay { return }
  if @series.is_on_last_scene() {
    @screen = :summary
  } else {
    @shift.move_on()
    play_scene()
  }
}

pub fn review(index: Int) { @screen = :review(index) }
pub fn end_review() { @screen = :summary }

action play_scene() {
  restart if running

  // The floor is empty during this pause, so the shelves are already at speed when they're first
  // seen.
  @screen = :ready
  await sleep(1200ms)
  var clock = await device.FrameClock.start()
  @screen = :playing
  while not @series.round.is_at_rest() {
    gap = await clock.tick()
    was_open = @series.round.ending is none
    @shift.series.advance(gap)
    if was_open and @series.round.ending is not none { conclude(:too_late) }
  }

  @screen = :replay
}

// This runs once a scene, as the brakes come on.
fn conclude(cue: sound.Cue) {
  if @series.scene_number() == 1 { remember_shift() }
  if @series.is_decided() { save_shift() }
  sound.play(cue)
}

fn remember_shift() {
  number = @shift.number
  @is_repeat = @saved_numbers.change(it => it.remember(number)) == :repeat
}

fn save_shift() {
  @is_new_best = false
  if @is_repeat { return }

  (score, judged) = (@series.score(), all_judgments(@series.rounds()))
  @is_new_best = score > @history.best_score and not @history.shifts.is_empty()
  @saved.change(it => it.add(score, judged))
}
