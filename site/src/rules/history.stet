// What's remembered from one visit to the next. Nine scenes are too few to be sure of a weakness,
// so the summary can also draw on the shifts before.
import json { Json }
import ./tally { Judgment }

pub const shifts_kept = 20

pub data History { best_score: Int = 0, shifts: List<List<Judgment>> = [] }
pub History is Json

pub fn History.add(edit self, score: Int, take judged: List<Judgment>) {
  claim @best_score == max(old @best_score, score)

  // The number is written out, so that a smaller `shifts_kept` can't meet this.
  claim @shifts.size == min(old @shifts.size + 1, 20)

  // The new shift goes last, and only the oldest are forgotten.
  claim @shifts.last() == judged
  claim every back in 1..@shifts.size {
    @shifts[@shifts.size - 1 - back] == (old @shifts)[old @shifts.size - back]
  }

  @best_score = max(@best_score, score)
  @shifts.push(judged)
  if @shifts.size > shifts_kept { @shifts.remove_range(0, @shifts.size - shifts_kept) }
}

pub fn History.judgments(self) -> List<Judgment> { @shifts.flat_map(judged => judged) }

// The best score as a summary gives it. It's new if it's to be hailed as that shift's own.
pub data Best { score: Int, is_new: Bool }

// `counted` is the shift's score, or none for a repeat. `was_new` says whether that beat the best
// as the shift ended, since when another tab may have saved a higher one.
pub fn History.best_beside(self, counted: Int?, was_new: Bool) -> Best {
  claim if result.is_new { counted == result.score }
  claim result.is_new == (was_new and counted is some(score) and @best_score <= score)

  // A shift that counts is the best so far even if the browser had no room to save it.
  claim result.score == if counted is some(score) { max(@best_score, score) } else { @best_score }

  best = max(@best_score, counted else @best_score)
  Best { score: best, is_new: was_new and counted == best }
}
