// The first screen, which explains the game beside a scene that plays itself.
import ../dealer
import ../device
import ../game
import ../rules/camera { Camera }
import ../rules/plan { sample_scene }
import ../rules/report { highlights, replay_span }
import ../rules/vector { second }
import ../rules/warehouse { deadline, margin }
import ../saves
import ../words { meters }
import ./tower { Tower }

const sample = sample_scene()
const sample_shown = highlights(sample, none)[..3].list()

pub view Title() {
  var linked = dealer.linked_shift()

  live is_seen = @linked is some(shift) and saves.seen.has(shift.number)

  <div class="title">
    <section>
      <h2>"Many paths cross. " <em>"Only two shelves will meet."</em></h2>
      <p class="lead">
        "Robot shelves glide across the warehouse, dead straight and at steady speeds. Find the two that are headed for the same spot at the same moment."
      </p>
      <div class="row">
        <button
          class="primary"
          autofocus
          aria-describedby={if @is_seen { "seen" } else { none }}
          on.click={game.start_shift(@linked)}
        >
          match @linked {
            some(shift) if @is_seen => "Play shift {shift.number} again"
            some(shift) => "Start shift {shift.number}"
            none => "Start a shift"
          }
        </button>
        if @is_seen {
          <p id="seen" class="hint">"You've seen these scenes, so this won't count."</p>
        }
        <button on.click={game.open_drills()}>"Drills"</button>
        if saves.history.best_score > 0 {
          <p class="score">"Your best " <b>{saves.history.best_score.with_commas()}</b></p>
        }
      </div>
      <ol class="steps">
        <li>
          <b>"Tap the pair"</b>
          " before the safety brakes do, in {deadline / second} seconds. Earlier calls earn more."
        </li>
        <li>
          <b>"See how close it was."</b>
          " The replay stretches the paths up through time. Every other pair clears by {meters(F64(margin) / 1e6)} or more."
        </li>
        <li>
          <b>"Find your blind spot."</b>
          " After nine scenes, learn which angles and speeds fool you."
        </li>
      </ol>
    </section>
    <Sample/>
  </div>
}

view Sample() {
  // It starts at the meeting, which is all that's seen by someone who has asked for less motion.
  var elapsed: Int = sample.meeting_time

  live span = replay_span(sample_shown)
  live sway = 22.0 * (F64(@elapsed - sample.meeting_time) / 7000.0).sin()
  live camera = Camera { lift: 1.0, turn: -24.0 + @sway, span: @span }

  task play {
    if device.prefers_stillness() { return }
    var clock = await device.FrameClock.start()
    loop {
      gap = await clock.tick()
      @elapsed += gap
    }
  }

  <svg
    class="picture tower"
    viewBox={@camera.view_box()}
    role="img"
    aria-label="Seven paths rise through time, and two of them run into each other"
  >
    <Tower
      scene={sample}
      shown={sample_shown}
      focus={sample.answer}
      camera={@camera}
      time={@elapsed % @span}
    />
  </svg>
}
