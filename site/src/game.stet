// The game's state: which screen is up, and the shift or the drill that's being played.
import router
import storage
import ./device
import ./rules/crossing { Kind }
import ./rules/drill { Drill }
import ./rules/drill_scene { DrillLevel, DrillScene, DrillSeed }
import ./rules/history { History }
import ./rules/plan { ShiftNumber }
import ./rules/progress { ProgressByKind }
import ./rules/round { Verdict }
import ./rules/seen { Seen }
import ./rules/series { Series }
import ./rules/shift { Shift }
import ./rules/tally { all_judgments }
import ./sound

pub type Screen = title | drills | ready | playing | replay | summary | review(index: Int)

pub var screen = Screen.title

// Without a link, this is only a stand-in until `start` draws a number.
pub var shift = Shift(linked_number() else 0)
pub var is_from_link = linked_number() is not none
pub var was_new_best = false

// This is settled as each shift's first scene ends.
pub var is_repeat = false

// While there's a drill, the screens show that, and the shift is left alone.
pub var drill: Drill? = none
pub live series = if @drill is some(drill) { drill.series } else { @shift.series }

// The level that this tab's drill last left its kind at. Another tab may have moved it since.
pub var level_reached: DrillLevel = 3

// The drill's scene that's on the screen, if any is.
pub live drill_scene: DrillScene? = match (@drill, @screen) {
  (some(drill), :ready | :playing | :replay) => drill.dealt.last()
  (some(drill), :review(index)) => drill.dealt[index]
  else => none
}

// No shelf moves before it can be seen, and no answer is shown while a call can still be made.
tested claim if @screen == :ready {
  @series.round.elapsed == 0 and @series.round.choice == :nothing
}

tested claim if @screen is :replay | :summary | :review(_) { @series.round.is_at_rest() }
tested claim if @screen is :summary | :review(_) { @series.is_on_last_scene() }

live saved = storage.slot("which-shelves-will-meet.history", History {})
pub live history = @saved.value

// The numbers have their own slot, so that saving one can't undo another tab's finished shift.
live saved_numbers = storage.slot("which-shelves-will-meet.seen", Seen())
pub live seen = @saved_numbers.value

live saved_progress_by_kind = storage.slot("which-shelves-will-meet.drills", ProgressByKind())
pub live progress_by_kind = @saved_progress_by_kind.value
pub live standings = progress.standings(@history.judgments(), @progress_by_kind)
pub live suggestion = progress.suggested(@standings)?.kind

// A shift is in the history from the moment that its score is final, since the tab may then close.
tested claim if @shift.series.is_decided() and not @is_repeat {
  @history.best_score >= @shift.series.score()
    and @history.shifts.has(all_judgments(@shift.series.rounds()))
}

// Only a whole shift is saved.
task ask_before_leaving {
  run while @shift.series.is_half_played()

  await router.ask_before_leaving("Leave this shift? Its scenes so far won't be kept.")
}

fn linked_number() -> ShiftNumber? { ShiftNumber.of(try (try router.query("shift")).to_int()) }

fn random_number(avoided: Seen) -> ShiftNumber {
  claim not avoided.has(result)

  loop {
    number = Random.below(1_000_000)
    if not avoided.has(number) { return number }
  }
}

fn deal_at_random() {
  @saved_numbers.read_again()
  @shift = Shift(random_number(@seen))
}

pub fn start() {
  sound.wake()
  if not @is_from_link { deal_at_random() }
  play_scene()
}

pub fn start_another() {
  // A link's shift number would otherwise stay in the address.
  router.replace("/")
  @drill = none
  deal_at_random()
  play_scene()
}

pub fn open_drills() { @screen = :drills }

// The grid is opened before anything has been played, or after it's over.
pub fn close_drills() {
  @screen = if @series.is_decided() { :summary } else { :title }
}

fn random_seed() -> DrillSeed { 1_000_000 + Random.below(1_000_000_000_000_000) }

// Another tab may be drilling the same kind.
fn newest_level(kind: Kind) -> DrillLevel {
  @saved_progress_by_kind.read_again()
  @progress_by_kind.of(kind).level
}

pub fn start_drill(kind: Kind) {
  sound.wake()
  @drill = Drill(kind, newest_level(kind), random_seed())
  play_scene()
}

fn change_series(change: fn(edit Series)) {
  if edit @drill is some(drill) { change(edit drill.series) } else { change(edit @shift.series) }
}

pub fn tap(index: Size) {
  if @screen != :playing { return }
  was_chosen = @series.round.is_chosen(index)
  change_series(it => it.tap(index))
  if @series.round.is_chosen(index) != was_chosen {
    sound.play(if was_chosen { :let_go } else { :hold })
  }
}

pub fn let_go() { change_series(it => it.let_go()) }

pub fn move_on() {
  if @screen != :replay { return }
  if @series.is_on_last_scene() {
    @screen = :summary
  } else {
    deal_next_scene()
    play_scene()
  }
}

fn deal_next_scene() {
  kind = @drill?.kind else return @shift.move_on()
  (level, seed) = (newest_level(kind), random_seed())
  if edit @drill is some(drill) { drill.move_on(level, seed) }
}

pub fn review(index: Int) { @screen = :review(index) }
pub fn end_review() { @screen = :summary }

action play_scene() {
  restart if running

  // The floor is empty during this pause, so the shelves are already at speed when they're first
  // seen.
  @screen = :ready
  await sleep(1200ms)
  var clock = await device.FrameClock.start()
  @screen = :playing
  while not @series.round.is_at_rest() {
    gap = await clock.tick()
    was_open = @series.round.ending is none
    change_series(it => it.advance(gap))
    if was_open and @series.round.verdict() is some(verdict) { conclude(verdict) }
  }

  @screen = :replay
}

// This runs once a scene, as the brakes come on.
fn conclude(verdict: Verdict) {
  if @drill is some(drill) {
    save_level(drill)
  } else {
    if @series.scene_number() == 1 { remember_shift() }
    if @series.is_decided() { save_shift() }
  }

  sound.play(match verdict {
    :spotted => :spotted
    :fooled => :fooled
    :too_late => :too_late
  })
}

fn save_level(ended: Drill) {
  step = ended.step() else panic("the scene hasn't ended")
  (kind, is_last_scene) = (ended.kind, ended.series.is_decided())
  @level_reached = @saved_progress_by_kind.change(it => it.record(kind, step, is_last_scene))
}

fn remember_shift() {
  number = @shift.number
  @is_repeat = @saved_numbers.change(it => it.remember(number)) == :repeat
}

fn save_shift() {
  @was_new_best = false
  if @is_repeat { return }

  (score, judged) = (@series.score(), all_judgments(@series.rounds()))
  @was_new_best = score > @history.best_score and not @history.shifts.is_empty()
  @saved.change(it => it.add(score, judged))
}
