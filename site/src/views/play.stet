// The screen on which a scene is played.
import ../device
import ../game
import ../rules/aim
import ../rules/camera { Camera }
import ../rules/drill_scene { DrillLevel }
import ../rules/pair { Pair }
import ../rules/point { Point }
import ../rules/round { Round, points_at }
import ../rules/warehouse { deadline }
import ../words { letter, pair_name, seconds }
import ../workarounds/press_button { PressButton }
import ./floor { Floor, Letter, Rack, Wake, half_size, placement }

// No choice leads to a longer prompt, so play.css keeps room for this one.
const first_prompt = "Which two will meet?"

// Only a drill's scene has a level. While a scene is being announced, its shelves have yet to
// appear.
pub view Play(round: Round, number: Int, level: DrillLevel?, is_announcing: Bool) {
  live camera = Camera { is_upright: device.is_upright }

  // A shelf answers as soon as it's pressed, since it may have glided away by the end of a click.
  fn press(event: PointerEvent) {
    if event.button != 0 { return }
    size = Point { x: event.width, y: event.height }
    spot = @camera.floor_under(Point { x: event.x, y: event.y }, size)
    game.tap(aim.shelf_near(spot, round.scene.shelves, round.course_time()) else return)
  }

  <div class="screen play">
    <div class="stage" class.braking={round.ending is not none}>
      <Countdown round={round}/>
      <svg
        class="picture"
        viewBox={@camera.view_box()}
        role="img"
        aria-label="The warehouse floor"
        on.pointerdown={press(event)}
      >
        <Floor camera={@camera}/>
        if not is_announcing { <Traffic round={round} camera={@camera}/> }
      </svg>
      if is_announcing {
        <p class="announcement">
          <strong>"Scene {number}"</strong>
          <span>"{round.scene.shelves.size} shelves, one collision course"</span>
          if level is some(shown) { <b>"Level {shown}"</b> }
        </p>
      }
    </div>
    <aside class="panel">
      <h2 class="prompt" role="status" data-longest={first_prompt}><span>{prompt(round)}</span></h2>
      <Keypad round={round} is_open={not is_announcing and round.ending is none}/>
      <p class="hint">
        "Tap two shelves, or type their letters. Tap one again to let it go. You have a moment to change a call."
      </p>
    </aside>
  </div>
}

fn prompt(round: Round) -> Text {
  if round.call() is some(call) { return "You called {pair_name(call)}" }
  if round.ending is not none { return "The safety brakes are on" }
  match round.choice {
    :nothing => first_prompt
    :held(index) => "Which will {letter(index)} meet?"
    :calling(older, newer, _) => "Calling {pair_name(Pair.between(older, newer))}"
  }
}

view Countdown(round: Round) {
  live time = round.ending?.time else min(round.elapsed, deadline)

  // A call that's waiting shows what it would earn, whether or not it's right.
  live worth = match round.choice {
    :calling(_, _, since) => points_at(since)
    else => if round.ending is none { points_at(@time) } else { round.points() }
  }

  <div class="countdown" class.urgent={deadline - @time < 2500}>
    <span class="worth">"Worth " <b>{@worth.with_commas()}</b></span>
    <span class="fuse">
      <span style.width="{F64(deadline - @time) * 100.0 / F64(deadline)}%"></span>
    </span>
    <span class="left">"Brakes in " <b>{seconds(deadline - @time)}</b></span>
  </div>
}

view Traffic(round: Round, camera: Camera) {
  live time = round.course_time()

  <g transform={camera.plane(0)}>
    // The unseen circles give the mouse a pointing hand wherever a press would take a shelf.
    for index, shelf in round.scene.shelves key index {
      <g transform={placement(shelf, @time)}>
        <g class="wake"><Wake shelf={shelf}/></g>
        <circle class="reach" r={aim.reach * 100.0}/>
      </g>
    }
    for index, shelf in round.scene.shelves key index {
      <g class="shelf paint-{index}" transform={placement(shelf, @time)}>
        if round.is_chosen(index) { <circle class="ring" r={half_size(shelf).0 + 34.0}/> }
        <Rack shelf={shelf}/>
      </g>
    }
  </g>
  for index, shelf in round.scene.shelves key index {
    <Letter index={index} at={camera.project(Point.of(shelf.center_at(@time)), 0)}/>
  }
}

view Keypad(round: Round, is_open: Bool) {
  <div class="keypad" role="group" aria-label="Shelves">
    for index in 0..round.scene.shelves.size {
      <PressButton
        class="plain paint-{index}"
        aria-label="Shelf {letter(index)}"
        aria-pressed={round.is_chosen(index)}
        disabled={not is_open}
        on.press={game.tap(index)}
      >
        {letter(index)}
      </PressButton>
    }
  </div>
}
