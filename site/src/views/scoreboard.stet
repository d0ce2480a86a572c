// The bar along the top, which shows how the shift or the drill is going.
import ../rules/drill_scene { DrillScene }
import ../rules/plan { scene_count }
import ../rules/round { Verdict }
import ../rules/series { Series }
import ../words { kind_name }

pub view Scoreboard(series: Series, drill_scene: DrillScene?) {
  live verdicts = series.earlier.map(round => round.verdict()) + [series.round.verdict()]

  <div class="so-far">
    if drill_scene is some(shown) {
      <p class="drilling">{kind_name(shown.kind)} " " <b>"Level {shown.level}"</b></p>
    }
    <ol class="lamps" aria-label="Scene {series.scene_number()} of {scene_count}">
      for index in 0..scene_count {
        <li class={lamp(@verdicts, index)}>
          <span class="sr-only">{lamp(@verdicts, index)}</span>
        </li>
      }
    </ol>
  </div>
  <p class="score">"Score " <b>{series.score().with_commas()}</b></p>
}

fn lamp(verdicts: [Verdict?], index: Size) -> Literal {
  if index >= verdicts.size { return "waiting" }
  match verdicts[index] {
    none => "current"
    some(:spotted) => "spotted"
    some(_) => "missed"
  }
}
