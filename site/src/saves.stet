// What the browser keeps of the player's shifts and drills. Any tab may change it at any time.
import storage
import ./rules/crossing { Kind }
import ./rules/drill { Drill }
import ./rules/drill_scene { DrillLevel }
import ./rules/history { History }
import ./rules/plan { ShiftNumber }
import ./rules/progress { ProgressByKind }
import ./rules/seen { Seen, Viewing }
import ./rules/shift { Shift }
import ./rules/tally { all_judgments }

live history_slot = storage.slot("which-shelves-will-meet.history", History {})
pub live history = @history_slot.value

// The numbers have their own slot, so that saving one can't undo another tab's finished shift.
live seen_slot = storage.slot("which-shelves-will-meet.seen", Seen())
pub live seen = @seen_slot.value

live progress_slot = storage.slot("which-shelves-will-meet.drills", ProgressByKind())
pub live progress_by_kind = @progress_slot.value

pub live standings = progress.standings(@history.judgments(), @progress_by_kind)
pub live suggestion = progress.suggested(@standings)?.kind

// These two look again, since a tab can miss the news of another's save.
pub fn newest_seen() -> Seen {
  @seen_slot.read_again()
  @seen
}

pub fn newest_level(kind: Kind) -> DrillLevel {
  @progress_slot.read_again()
  @progress_by_kind.of(kind).level
}

pub fn remember(number: ShiftNumber) -> Viewing { @seen_slot.change(it => it.remember(number)) }

// Adds a finished shift to the history, and says whether it beat an earlier shift's best score.
pub fn add_shift(shift: Shift) -> Bool {
  (score, judged) = (shift.series.score(), all_judgments(shift.series.rounds()))
  is_new_best = score > @history.best_score and not @history.shifts.is_empty()
  @history_slot.change(it => it.add(score, judged))
  is_new_best
}

// Moves the level for a drill's scene that has just ended, and returns where that leaves it.
pub fn move_level(drill: Drill) -> DrillLevel {
  step = drill.step() else panic("the scene hasn't ended")
  (kind, is_last_scene) = (drill.kind, drill.series.is_decided())
  @progress_slot.change(it => it.record(kind, step, is_last_scene))
}
