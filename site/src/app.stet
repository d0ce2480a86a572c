// The page's frame, which shows one screen at a time.
import icons { Icon }
import notices { Notices }
import ./device
import ./game
import ./keyboard
import ./rules/series { Series }
import ./session
import ./sound
import ./views/drill_summary { DrillSummary }
import ./views/drills { Drills }
import ./views/play { Play }
import ./views/replay { Replay }
import ./views/scoreboard { Scoreboard }
import ./views/summary { Summary }
import ./views/title { Title }
import ./workarounds/view_toast { ToastList }

with sound.Speaker = sound.BrowserSpeaker {}

// Only a FrameClock and `animate`, which eases the replay's camera, ever learn a frame's time.
claim never uses Window.next_frame except [
  device.FrameClock.start,
  device.FrameClock.tick,
  device.animate,
]

// Every tone goes through `play`, which knows whether the sound is on.
claim never uses sound.Speaker.start_tone except [sound.play]

// On a phone, the last screen may have been scrolled.
task start_at_the_top {
  restart on game.screen

  await next_draw()
  Window.scroll("html", 0, 0)
}

view AllNotices() {
  <Notices class="notices"/>
  <Notices status class="notices"/>
}

view Page() {
  live is_in_scene = game.screen is :ready | :playing

  <div class="page dark" on.keydown={keyboard.hear(event)}>
    <header>
      <h1>"Which Shelves Will Meet"</h1>
      if game.screen is not :title | :drills and session.series is some(series) {
        <Scoreboard series={series} drill_scene={game.drill_scene}/>
      }
      <button
        class="icon ghost"
        aria-label="Sound"
        aria-pressed={sound.is_on}
        on.click={sound.toggle()}
      >
        <Icon name={if sound.is_on { icons.volume_2 } else { icons.volume_x }}/>
      </button>
    </header>
    // A notice such as a failed save's would float over the screen if it had no place of its own.
    // In a scene that's at the end, so that it doesn't push the floor out of the window.
    if not @is_in_scene { <AllNotices/> }
    <main>
      match game.screen {
        :title => <Title/>
        :drills => <Drills/>
        :ready | :playing => if session.series is some(series) {
          <Play
            round={series.round}
            number={series.scene_number()}
            level={game.drill_scene?.level}
            is_announcing={game.screen == :ready}
          />
        }
        :replay | :review(_) => if session.series is some(series) {
          <ReplayAndWayOn series={series}/>
        }
        :summary => match session.current {
          some(:shift(shift, credit)) => <Summary shift={shift} credit={credit}/>
          some(:drill(drill, level_reached)) => <DrillSummary drill={drill} end={level_reached}/>
          none => {}
        }
      }
    </main>
    if @is_in_scene { <AllNotices/> }
    <ToastList/>
  </div>
}

// The scene that has just ended, or the one that was picked from the summary's table.
view ReplayAndWayOn(series: Series) {
  live round = if game.screen is :review(index) { series.rounds()[index] } else { series.round }

  <Replay round={@round} look_alike={game.drill_scene?.look_alike}>
    <button class="primary" autofocus aria-describedby="verdict" on.click={game.leave_replay()}>
      if game.screen is :review(_) {
        "Back to the summary"
      } else if not series.is_on_last_scene() {
        "Next scene"
      } else if game.drill_scene is none {
        "See what fools you"
      } else {
        "See how you did"
      }
    </button>
  </Replay>
}
