// The bar along the top, which shows how the shift is going.
import ../rules/plan { scene_count }
import ../rules/round { Verdict }
import ../rules/shift { Shift }

pub view Scoreboard(shift: Shift) {
  live verdicts = shift.earlier.map(round => round.verdict()) + [shift.round.verdict()]

  <ol class="lamps" aria-label="Scene {shift.scene_number()} of {scene_count}">
    for index in 0..scene_count {
      <li class={lamp(@verdicts, index)}><span class="sr-only">{lamp(@verdicts, index)}</span></li>
    }
  </ol>
  <p class="score">"Score " <b>{shift.score().with_commas()}</b></p>
}

fn lamp(verdicts: [Verdict?], index: Size) -> Literal {
  if index >= verdicts.size { return "waiting" }
  match verdicts[index] {
    none => "current"
    some(:spotted) => "spotted"
    some(_) => "missed"
  }
}
