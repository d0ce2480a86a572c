// The page's frame, which shows one screen at a time.
import icons { Icon }
import notices { Notices }
import widgets/toasts
import ./device
import ./game
import ./keyboard
import ./sound
import ./views/drill_summary { DrillSummary }
import ./views/drills { Drills }
import ./views/play { Play }
import ./views/replay { Replay }
import ./views/scoreboard { Scoreboard }
import ./views/summary { Summary }
import ./views/title { Title }

with sound.Speaker = sound.BrowserSpeaker {}

// Only a FrameClock and `animate`, which eases the replay's camera, ever learn a frame's time.
claim never uses Window.next_frame except [
  device.FrameClock.start,
  device.FrameClock.tick,
  device.animate,
]

// Every tone goes through `play`, which knows whether the sound is on.
claim never uses sound.Speaker.start_tone except [sound.play]

// On a phone, the last screen may have been scrolled.
task start_at_the_top {
  restart on game.screen

  await next_draw()
  Window.scroll("html", 0, 0)
}

view AllNotices() {
  <Notices class="notices"/>
  <Notices status class="notices"/>
}

view Page() {
  live is_in_scene = game.screen is :ready | :playing

  <div class="page dark" on.keydown={keyboard.hear(event)}>
    <header>
      <h1>"Which Shelves Will Meet"</h1>
      if game.screen is not :title | :drills {
        <Scoreboard series={game.series} drill_scene={game.drill_scene}/>
      }
      <button
        class="icon ghost"
        aria-label="Sound"
        aria-pressed={sound.is_on}
        on.click={sound.toggle()}
      >
        <Icon name={if sound.is_on { icons.volume_2 } else { icons.volume_x }}/>
      </button>
    </header>
    // A notice such as a failed save's would float over the screen if it had no place of its own.
    // In a scene that's at the end, so that it doesn't push the floor out of the window.
    if not @is_in_scene { <AllNotices/> }
    <main>
      match game.screen {
        :title => <Title/>
        :drills => <Drills/>
        :replay => <Replay round={game.series.round} look_alike={game.drill_scene?.look_alike}>
          <button class="primary" autofocus aria-describedby="verdict" on.click={game.move_on()}>
            if not game.series.is_on_last_scene() {
              "Next scene"
            } else if game.drill is none {
              "See what fools you"
            } else {
              "See how you did"
            }
          </button>
        </Replay>
        :summary => if game.drill is some(drill) {
          <DrillSummary drill={drill} end={game.level_reached}/>
        } else {
          <Summary shift={game.shift}/>
        }
        :review(index) => <Replay
          round={game.series.rounds()[index]}
          look_alike={game.drill_scene?.look_alike}
        >
          <button class="primary" autofocus aria-describedby="verdict" on.click={game.end_review()}>
            "Back to the summary"
          </button>
        </Replay>
        :ready | :playing => <Play round={game.series.round} is_announcing={game.screen == :ready}/>
      }
    </main>
    if @is_in_scene { <AllNotices/> }
    <toasts.ToastList/>
  </div>
}
