// The keys that choose shelves during a scene.
import widgets/shortcuts { Command }
import ./game
import ./rules/plan { difficulties, scene_count }
import ./session
import ./words { letter }

type Key = shelf(Size) | let_go

const commands = all_commands()

fn all_commands() -> List<Command<Key>> {
  var all: List<Command<Key>> = [Command { id: :let_go, label: "Let go", keys: "escape" }]
  for index in 0..difficulties[scene_count - 1].shelf_count {
    name = letter(index)
    for modifier in ["", "shift+"] {
      keys = "{modifier}{name.lower_ascii()}"
      all.push(Command { id: :shelf(index), label: "Shelf {name}", keys })
    }
  }

  all
}

// A key that types something outside ASCII means the letter at its place on a US keyboard.
fn key_meant(edit listener: shortcuts.Listener, event: KeyEvent) -> Key? {
  if not event.key.is_ascii() and event.code.strip_prefix("Key") is some(place) {
    return listener.press(KeyEvent { ..event, key: place }, commands)
  }

  listener.press(event, commands)
}

var page_listener = shortcuts.Listener()

pub fn hear(event: KeyEvent) {
  // A key that's held down would take hold of a shelf and let it go, over and over.
  if event.repeat or game.screen != :playing { return }
  match key_meant(edit @page_listener, event) else return {
    :shelf(index) => game.tap(index)
    :let_go => session.let_go()
  }
}
