// A button that counts each press once, as it goes down. A plain button's click won't do in a timed
// game, since it comes only at the lift, and never if another finger was down.

const main_button = 0

// A click within this many milliseconds of a lift is taken to be that lift's own.
const click_window = 500.0

// All the buttons share this, in case a lift's click goes to a neighbor.
var lifted_at: F64? = none

pub view PressButton(children: view(), on.press, ...button) {
  <button
    ...
    on.pointerdown={if event.button == main_button { on.press() }}
    on.pointerup={note_lift(event)}
    // The main button's lift comes as a move if another button is still down.
    on.pointermove={if event.button == main_button { note_lift(event) }}
    on.click={if is_bare_click(event) { on.press() }}
    // Left to the browser, Space would click as it came up.
    on.keydown={
      if event.key != " " { return }
      event.prevent_default()
      if not event.repeat { on.press() }
    }
    // Firefox may click even if the keydown was prevented.
    on.keyup.space.prevent={}
  >
    children()
  </button>
}

fn note_lift(event: PointerEvent) { @lifted_at = event.time_stamp }

// Enter sends a click with no press before it, and so may a screen reader. Some of those give it a
// count, as a mouse would, so a pointer's click is also known by the lift just before it. Each lift
// explains one click at most.
fn is_bare_click(event: PointerEvent) -> Bool {
  follows_a_lift = @lifted_at.take() is some(time) and event.time_stamp - time < click_window
  event.click_count == 0 or not follows_a_lift
}
