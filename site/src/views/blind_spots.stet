// The part of the summary that says which angles and speed gaps fool the player.
import ../diagnosis
import ../rules/crossing { AngleBand, SpeedBand }
import ../rules/tally { Judgment, Tally, by_angle, by_speed, is_worst }
import ../words
import ./protractor { Protractor }

pub view BlindSpots(judged: List<Judgment>) {
  live angles = by_angle(judged)
  live speeds = by_speed(judged)

  <div class="blind-spots">
    <Protractor judged={judged}/>
    <div class="bands">
      <h4>{diagnosis.of_angles(judged)}</h4>
      <ul class="angles">
        for band in AngleBand.all {
          <Band label={band.label} range={band.range} tally={@angles[Int(band)]} all={@angles}/>
        }
      </ul>
      <h4>{diagnosis.of_speeds(judged)}</h4>
      <ul class="speeds">
        for band in SpeedBand.all {
          <Band label={band.label} range={band.range} tally={@speeds[Int(band)]} all={@speeds}/>
        }
      </ul>
    </div>
    <details class="marks">
      <summary>"List the chart's marks"</summary>
      <ol>
        for i, judgment in judged key i { <li>{words.judgment(judgment)}</li> }
      </ol>
    </details>
  </div>
}

view Band(label: Str, range: Str, tally: Tally, all: List<Tally>) {
  <li class.worst={is_worst(tally, all)}>
    <b>{label}</b>
    <span class="meter">
      <span style.width="{(tally.share_missed() * 100.0).round()}%"></span>
    </span>
    <span class="count">"missed {tally.missed} of {tally.collisions()}"</span>
    <small>{range}</small>
    <small class="details">{diagnosis.details(tally)}</small>
  </li>
}
