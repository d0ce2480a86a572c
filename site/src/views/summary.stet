// The screen at the end of a shift.
import widgets/tabs
import ../game
import ../rules/shift { Shift }
import ../rules/tally { all_judgments }
import ../saves
import ../session { Credit }
import ../words { kind_name, seconds }
import ./blind_spots { BlindSpots }
import ./challenge { ChallengeButton }
import ./results { SceneTable, SpottedFigure }

type Period = latest | recent

pub view Summary(shift: Shift, credit: Credit) {
  var period = Period.latest

  live rounds = shift.series.rounds()
  live judged = if @period == :latest { all_judgments(@rounds) } else { saves.history.judgments() }
  live counted: Int? = if credit == :repeat { none } else { shift.series.score() }
  live best = saves.history.best_beside(@counted, credit == :new_best)

  live call_times =
    @rounds.filter(round => round.verdict() == :spotted).filter_map(round => round.ending?.time)

  <div class="summary">
    <header>
      <hgroup>
        <p>"Shift {shift.number} is over"</p>
        <h2 tabindex="-1" autofocus>"{shift.series.score().with_commas()} points"</h2>
        if credit == :repeat { <p>"Played before, so not counted"</p> }
      </hgroup>
      <dl class="figures">
        <SpottedFigure rounds={@rounds}/>
        if not @call_times.is_empty() {
          <div>
            <dt>"Average right call"</dt>
            <dd>{seconds(@call_times.sum(time => Int(time)) / @call_times.size)}</dd>
          </div>
        }
        <div>
          <dt>
            if @best.is_new { "New best!" } else { "Your best" }
          </dt>
          <dd>{@best.score.with_commas()}</dd>
        </div>
      </dl>
      <div class="row">
        if saves.suggestion is some(kind) {
          <button on.click={game.start_drill(kind)}>"Drill {kind_name(kind).lower_ascii()}"</button>
        }
        <button on.click={game.open_drills()}>"Drills"</button>
        <ChallengeButton shift={shift} is_repeat={credit == :repeat}/>
        <button class="primary" on.click={game.start_another()}>"New shift"</button>
      </div>
    </header>
    <section class="panel">
      <header>
        <h3>"What fools you"</h3>
        if saves.history.shifts.size > 1 {
          <tabs.Tabs
            id="period"
            aria-label="Period"
            items={Period.all}
            selected={@period}
            on.select={@period = value}
          >
            view label(choice) {
              if choice == :latest {
                "This shift"
              } else {
                "Last {saves.history.shifts.size} shifts"
              }
            }
          </tabs.Tabs>
        }
      </header>
      if saves.history.shifts.size > 1 {
        <tabs.Panel id="period"><BlindSpots judged={@judged}/></tabs.Panel>
      } else {
        <BlindSpots judged={@judged}/>
      }
      <p class="hint">
        "The redder a sector is, the greater the share of its collisions that you missed. False alarms are marked and counted, but don't rank."
      </p>
    </section>
    <SceneTable rounds={@rounds}/>
  </div>
}
