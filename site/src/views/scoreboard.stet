// The bar along the top, which shows how the shift is going.
import ../rules/plan { scene_count }
import ../rules/round { Verdict }
import ../rules/series { Series }

pub view Scoreboard(series: Series) {
  live verdicts = series.earlier.map(round => round.verdict()) + [series.round.verdict()]

  <ol class="lamps" aria-label="Scene {series.scene_number()} of {scene_count}">
    for index in 0..scene_count {
      <li class={lamp(@verdicts, index)}><span class="sr-only">{lamp(@verdicts, index)}</span></li>
    }
  </ol>
  <p class="score">"Score " <b>{series.score().with_commas()}</b></p>
}

fn lamp(verdicts: [Verdict?], index: Size) -> Literal {
  if index >= verdicts.size { return "waiting" }
  match verdicts[index] {
    none => "current"
    some(:spotted) => "spotted"
    some(_) => "missed"
  }
}
