// The screen that follows a scene, on which its paths are stretched upward through time.
import icons { Icon }
import extra/gestures
import ../device
import ../rules/camera { Camera }
import ../rules/pair { Pair }
import ../rules/report { Highlight, highlights, replay_span }
import ../rules/round { Round }
import ../words { seconds }
import ./findings { Findings, VerdictText }
import ./tower { Tower }

// A slight turn shows two sides of the floor, which makes its depth easier to see.
const usual_turn = -24.0

// The children are the buttons that lead on from here.
pub view Replay(round: Round, look_alike: Pair?, children: view()) {
  live shown = highlights(round.scene, round.call(), look_alike: look_alike)
  live span = replay_span(@shown)

  var focus = round.call() else round.scene.answer
  var time = round.course_time()
  var lift = 0.0
  var turn = usual_turn

  // Where a turn that's under way will end, which is what the next press adds to.
  var wanted_turn = usual_turn
  var is_stretched = true
  var is_running = false
  var pointers = gestures.Pointers.new()

  live camera = Camera { is_upright: device.is_upright, lift: @lift, turn: @turn, span: @span }

  // The flat paths are left up for a moment, so that it's plain how many of them cross.
  action open() {
    restart if running

    await sleep(700ms)
    if @shown.first_where(found => found.pair == @focus) is some(found) { show(found) }
  }

  task begin { open() }

  fn show(found: Highlight) {
    @focus = found.pair
    @is_running = false
    line = found.approach.to - found.approach.from
    glide_to(found.approach.time)
    if not found.is_collision { turn_to(@camera.turn_to_face(line)) }
    stretch(@is_stretched)
  }

  action glide_to(end: Int) {
    restart if running

    start = @time
    await device.animate(
      1100,
      share => @time = start + (F64(end - start) * share).round().to_int_clamped(),
    )
  }

  action turn_to(end: F64) {
    restart if running

    @wanted_turn = end
    start = @turn
    await device.animate(900, share => @turn = start + (end - start) * share)
  }

  action stretch(is_wanted: Bool) {
    restart if running

    @is_stretched = is_wanted
    (start, end) = (@lift, if is_wanted { 1.0 } else { 0.0 })
    await device.animate(1300, share => @lift = start + (end - start) * share)
  }

  // Whoever takes hold of the clock keeps it, even while the replay is still opening.
  fn take_the_clock() {
    if open.running { stretch(@is_stretched) }
    open.stop()
    glide_to.stop()
  }

  fn scrub(to: Int) {
    take_the_clock()
    @is_running = false
    @time = to
  }

  fn run_or_pause() {
    take_the_clock()
    @is_running = not @is_running
    if @is_running and @time >= @span { @time = 0 }
  }

  task run_the_clock {
    run while @is_running

    var clock = await device.FrameClock.start()
    while @time < @span {
      gap = await clock.tick()
      @time = min(@time + gap, @span)
    }

    @is_running = false
  }

  fn drag(event: PointerEvent) {
    motion = @pointers.move(event) else return
    if not @is_stretched { return }
    turn_to.stop()
    @turn -= motion.dx * 240.0 / event.width
    @wanted_turn = @turn
  }

  <div class="screen replay">
    <div class="stage">
      <div class="controls">
        <button
          class="icon"
          aria-label={if @is_running { "Pause" } else { "Play" }}
          on.click={run_or_pause()}
        >
          <Icon name={if @is_running { icons.pause } else { icons.play }}/>
        </button>
        <input
          type="range"
          aria-label="Time"
          aria-valuetext={seconds(@time)}
          min="0"
          max={@span}
          step="50"
          value={@time}
          on.input={scrub(value)}
        />
        <b class="clock">{seconds(@time)}</b>
        <span class="turns">
          <button
            class="icon"
            aria-label="Turn left"
            disabled={not @is_stretched}
            on.click={turn_to(@wanted_turn + 30.0)}
          >
            <Icon name={icons.rotate_cw}/>
          </button>
          <button
            class="icon"
            aria-label="Turn right"
            disabled={not @is_stretched}
            on.click={turn_to(@wanted_turn - 30.0)}
          >
            <Icon name={icons.rotate_ccw}/>
          </button>
        </span>
        <button class="stretch" on.click={stretch(not @is_stretched)}>
          if @is_stretched { "Flatten" } else { "Stretch" }
        </button>
      </div>
      <svg
        class="picture tower"
        class.turnable={@is_stretched}
        viewBox={@camera.view_box()}
        role="img"
        aria-label="The shelves' paths, with time as height"
        on.pointerdown={@pointers.press(event)}
        on.pointermove={drag(event)}
        on.pointerup={@pointers.lift(event)}
        on.pointercancel={@pointers.cancel(event)}
      >
        <Tower scene={round.scene} shown={@shown} focus={@focus} camera={@camera} time={@time}/>
      </svg>
    </div>
    <aside class="panel">
      <VerdictText round={round} shown={@shown}/>
      children()
      <Findings round={round} shown={@shown} focus={@focus} on.choose={show(value)}/>
      <p class="hint">
        if @is_stretched {
          "Height is time, so only paths that touch in the air collide. Drag to turn the floor."
        } else {
          "From above, many paths cross. Stretch them to see when each shelf gets there."
        }
      </p>
    </aside>
  </div>
}
