// The page's frame, which shows one screen at a time and hears the keyboard.
import icons { Icon }
import notices { Notices }
import widgets/shortcuts { Command }
import widgets/toasts
import ./device
import ./game
import ./rules/plan { levels, scene_count }
import ./sound
import ./views/drill_summary { DrillSummary }
import ./views/drills { Drills }
import ./views/play { Play }
import ./views/replay { Replay }
import ./views/scoreboard { Scoreboard }
import ./views/summary { Summary }
import ./views/title { Title }
import ./words { letter }

with sound.Speaker = sound.BrowserSpeaker {}

// Only a FrameClock and `animate`, which eases the replay's camera, ever learn a frame's time.
claim never uses Window.next_frame except [
  device.FrameClock.start,
  device.FrameClock.tick,
  device.animate,
]

// Every tone goes through `play`, which knows whether the sound is on.
claim never uses sound.Speaker.start_tone except [sound.play]

type Key = shelf(Size) | let_go

const commands = all_commands()

fn all_commands() -> List<Command<Key>> {
  var all: List<Command<Key>> = [Command { id: :let_go, label: "Let go", keys: "escape" }]
  for index in 0..levels[scene_count - 1].shelf_count {
    name = letter(index)
    for modifier in ["", "shift+"] {
      keys = "{modifier}{name.lower_ascii()}"
      all.push(Command { id: :shelf(index), label: "Shelf {name}", keys })
    }
  }

  all
}

// A key that types something outside ASCII means the letter at its place on a US keyboard.
fn key_meant(edit listener: shortcuts.Listener, event: KeyEvent) -> Key? {
  if not event.key.is_ascii() and event.code.strip_prefix("Key") is some(place) {
    return listener.press(KeyEvent { ..event, key: place }, commands)
  }

  listener.press(event, commands)
}

// On a phone, the last screen may have been scrolled.
task start_at_the_top {
  restart on game.screen

  await next_draw()
  Window.scroll("html", 0, 0)
}

view AllNotices() {
  <Notices class="notices"/>
  <Notices status class="notices"/>
}

view Page() {
  var listener = shortcuts.Listener()

  live is_in_scene = game.screen is :ready | :playing

  fn hear(event: KeyEvent) {
    // A key that's held down would take hold of a shelf and let it go, over and over.
    if event.repeat or game.screen != :playing { return }
    match key_meant(edit @listener, event) else return {
      :shelf(index) => game.tap(index)
      :let_go => game.let_go()
    }
  }

  <div class="page dark" on.keydown={hear(event)}>
    <header>
      <h1>"Which Shelves Will Meet"</h1>
      if game.screen is not :title | :drills {
        <Scoreboard series={game.series} drill_scene={game.drill_scene}/>
      }
      <button
        class="icon ghost"
        aria-label="Sound"
        aria-pressed={sound.is_on}
        on.click={sound.toggle()}
      >
        <Icon name={if sound.is_on { icons.volume_2 } else { icons.volume_x }}/>
      </button>
    </header>
    // A notice such as a failed save's would float over the screen if it had no place of its own.
    // In a scene that's at the end, so that it doesn't push the floor out of the window.
    if not @is_in_scene { <AllNotices/> }
    <main>
      match game.screen {
        :title => <Title/>
        :drills => <Drills/>
        :replay => <Replay round={game.series.round} look_alike={game.drill_scene?.look_alike}>
          <button class="primary" autofocus aria-describedby="verdict" on.click={game.move_on()}>
            if not game.series.is_on_last_scene() {
              "Next scene"
            } else if game.drill is none {
              "See what fools you"
            } else {
              "See how you did"
            }
          </button>
        </Replay>
        :summary => if game.drill is some(drill) {
          <DrillSummary drill={drill} end={game.level_reached}/>
        } else {
          <Summary shift={game.shift}/>
        }
        :review(index) => <Replay
          round={game.series.rounds()[index]}
          look_alike={game.drill_scene?.look_alike}
        >
          <button class="primary" autofocus aria-describedby="verdict" on.click={game.end_review()}>
            "Back to the summary"
          </button>
        </Replay>
        :ready | :playing => <Play round={game.series.round} is_waiting={game.screen == :ready}/>
      }
    </main>
    if @is_in_scene { <AllNotices/> }
    <toasts.ToastList/>
  </div>
}
