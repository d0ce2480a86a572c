// What the last screens of a shift and a drill share: how many scenes were spotted, and the table
// from which any of the nine can be replayed.
import fields
import extra/data_table
import ../device
import ../game
import ../rules/plan { scene_count }
import ../rules/report { crossing_of }
import ../rules/round { Round }
import ../rules/tally { Tally, all_judgments }
import ../words { pair_name, seconds, speed_gap }

// This goes in a list of figures.
pub view SpottedFigure(rounds: List<Round>) {
  <div><dt>"Spotted"</dt><dd>"{Tally.of(all_judgments(rounds)).spotted} of {scene_count}"</dd></div>
}

data Line {
  scene: Int,
  shelves: Int,
  degrees: Int,
  gap: Int,
  call: Text,
  answer: Text,
  time: Int,
  points: Int,
}

Line is fields.Fields

fn line_of(index: Int, round: Round) -> Line {
  crossing = crossing_of(round.scene, round.scene.answer)
  Line {
    scene: index + 1,
    shelves: round.scene.shelves.size,
    degrees: crossing.degrees,
    gap: crossing.speed_gap,
    call: match (round.verdict(), round.call()) {
      (some(:spotted), some(call)) => "Spotted {pair_name(call)}"
      (some(:fooled), some(call)) => "Fooled by {pair_name(call)}"
      else => "Too late"
    },
    answer: pair_name(round.scene.answer),
    time: round.ending?.time else round.elapsed,
    points: round.points(),
  }
}

pub view SceneTable(rounds: List<Round>) {
  live lines = List.filled_by(rounds.size, index => line_of(index, rounds[index]))
  live columns = [
    data_table.column("scene", "Scene", width: if device.is_narrow { none } else { 90 }),
    data_table.column("call", "Your call", width: if device.is_narrow { none } else { 165 }),
    data_table.column("answer", "Answer"),
    data_table.column("shelves", "Shelves", hidden: device.is_narrow),
    data_table.column("degrees", "Collision angle", hidden: device.is_narrow),
    data_table.column("gap", "Speed gap", hidden: device.is_narrow),
    data_table.column("time", "Time", hidden: device.is_narrow),
    data_table.column("points", "Points", width: if device.is_narrow { none } else { 75 }),
  ]
  live table = data_table.table(@lines, line => "{line.scene}", @columns)

  <section class="panel">
    <h3>"Scene by scene"</h3>
    <data_table.Table table={@table} label="Scenes" cards={false}>
      view cell(line, field) {
        match field {
          "scene" => <button class="link" on.click={game.review(line.scene - 1)}>
            "Replay {line.scene}"
          </button>
          "call" => <span
            class={if rounds[line.scene - 1].verdict() == :spotted { "good" } else { "bad" }}
          >
            {line.call}
          </span>
          "degrees" => "{line.degrees}°"
          "gap" => "{speed_gap(line.gap)}"
          "time" => "{seconds(line.time)}"
          else => "{@table.cell_text(line, field)}"
        }
      }
    </data_table.Table>
  </section>
}
