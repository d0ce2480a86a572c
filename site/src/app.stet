// The page's frame, which shows one screen at a time and hears the keyboard.
import widgets/shortcuts { Command }
import ./game
import ./views/play { Play }
import ./views/replay { Replay }
import ./views/scoreboard { Scoreboard }
import ./words { letter }

type Key = shelf(Size) | let_go

live commands = if game.screen == :playing {
  keys_for(game.shift.round.scene.shelves.size)
} else {
  []
}

fn keys_for(shelf_count: Size) -> List<Command<Key>> {
  var keys = [Command { id: Key.let_go, label: "Let go", keys: "escape" }].list()
  for index in 0..shelf_count {
    keys.push(Command {
      id: :shelf(index),
      label: letter(index),
      keys: letter(index).lower_ascii(),
    })
  }

  keys
}

view Page() {
  var listener = shortcuts.Listener()

  fn hear(event: KeyEvent) {
    // A key that's held down would take hold of a shelf and let it go, over and over.
    if event.repeat { return }
    match @listener.press(event, @commands) else return {
      :shelf(index) => game.tap(index)
      :let_go => game.let_go()
    }
  }

  <div class="page dark" on.keydown={hear(event)}>
    <header>
      <h1>"Which Shelves Will Meet"</h1>
      if game.screen != :title { <Scoreboard shift={game.shift}/> }
    </header>
    <main>
      match game.screen {
        :title => <button class="primary" autofocus on.click={game.start()}>
          "Start the shift"
        </button>
        :replay => <Replay round={game.shift.round}>
          <button class="primary" autofocus aria-describedby="verdict" on.click={game.move_on()}>
            "Next scene"
          </button>
        </Replay>
        :ready | :playing => <Play round={game.shift.round} is_waiting={game.screen == :ready}/>
      }
    </main>
  </div>
}
