// The screen at the end of a drill.
import ../game
import ../rules/drill { Drill }
import ../rules/drill_scene { DrillLevel }
import ../rules/plan { scene_count }
import ../rules/point { Point }
import ../rules/tally { Mark, judgments }
import ../saves
import ../words { kind_name }
import ./protractor { Symbol }
import ./results { SceneTable, SpottedFigure }
import ./svg { listed }

// `end` is the level that the last scene left.
pub view DrillSummary(drill: Drill, end: DrillLevel) {
  live rounds = drill.series.rounds()

  // A round's first judgment is of its collision.
  live marks = @rounds.map(round => judgments(round)[0].mark)

  <div class="summary">
    <header>
      <hgroup>
        <p>"{kind_name(drill.kind)} drill is over"</p>
        <h2 tabindex="-1" autofocus>"Level {drill.dealt[0].level} to {end}"</h2>
      </hgroup>
      <dl class="figures">
        <SpottedFigure rounds={@rounds}/>
      </dl>
      <div class="row">
        <button class="primary" on.click={game.start_drill(drill.kind)}>"Drill again"</button>
        <button on.click={game.open_drills()}>"Drills"</button>
        <button on.click={game.start_another()}>"New shift"</button>
      </div>
    </header>
    <div class="progress">
      <section class="panel">
        <h3>"Your level in each scene"</h3>
        <LevelChart levels={drill.dealt.map(it => it.level)} marks={@marks} end={end}/>
      </section>
      <section class="panel">
        <h3>"Where your drills ended"</h3>
        <ol class="endings">
          for i, level in saves.progress_by_kind.of(drill.kind).endings key i {
            <li><b>"{level}"</b><span style.height="{level}rem"></span></li>
          }
        </ol>
        <p class="hint">"The level after each of this kind's last ten drills, oldest first."</p>
      </section>
    </div>
    <SceneTable rounds={@rounds}/>
  </div>
}

// The chart has a column for each scene, and one more for the end.
fn plotted(column: Int, level: Int) -> Point {
  Point { x: 22.0 + 44.0 * F64(column), y: 196.0 - 18.0 * F64(level) }
}

view LevelChart(levels: List<DrillLevel>, marks: List<Mark>, end: DrillLevel) {
  live all = levels + [end]
  live said = levels.map(level => "{level}").join(", ")

  <svg
    class="level-chart"
    viewBox="0 0 440 215"
    role="img"
    aria-label="The scenes were at levels {@said}, and the drill ended at {end}"
  >
    for level in 1..=9 {
      <polyline class="rung" points={listed([plotted(0, level), plotted(scene_count, level)])}/>
    }
    <polyline class="line" points={listed(List.filled_by(@all.size, i => plotted(i, @all[i])))}/>
    for i, level in @all key i {
      at = plotted(i, level)
      <g class="step" transform="translate({at.x} {at.y})">
        if marks.get(i) is some(mark) {
          <Symbol mark={mark}/>
        } else {
          <circle class="last" r="6"/>
        }
        <text y="-20">"{level}"</text>
      </g>
      <text class="column" x={at.x} y="204">
        if i < scene_count { "{i + 1}" } else { "end" }
      </text>
    }
  </svg>
  <p class="hint">"A dot is a collision that you spotted, and a cross is one that you missed."</p>
}
