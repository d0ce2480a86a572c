// What the page needs to know about the screen that it's on.

const upright = "(max-width: 700px) and (orientation: portrait)"
const narrow = "(max-width: 760px)"

pub var is_upright = Window.matches_media(upright)
pub var is_narrow = Window.matches_media(narrow)

task follow_the_window {
  loop {
    await Window.wait_for(["resize"])
    @is_upright = Window.matches_media(upright)
    @is_narrow = Window.matches_media(narrow)
  }
}

// Times whatever moves at a steady speed. It keeps the frames' own times to itself, since a page
// test's are whole milliseconds, and so wouldn't show it if other code dropped their fractions.
pub type FrameClock { last_frame: F64 }

pub fn FrameClock.start() -> FrameClock { FrameClock { last_frame: await Window.next_frame() } }

// Waits for the next frame, and returns the milliseconds since the last.
pub fn FrameClock.tick(edit self) -> Size {
  claim last Window.next_frame() returned now and identical(@last_frame, now)
  claim result == frame_gap(old @last_frame, @last_frame)

  before = replace(edit @last_frame, await Window.next_frame())
  frame_gap(before, @last_frame)
}

// The milliseconds between two frames. A hidden tab gets no frames, so a long gap counts as a short
// one, and the page waits for whoever has looked away. Each time is rounded by itself, so that no
// fractions are lost along the way.
fn frame_gap(before: F64, now: F64) -> Size {
  (now.round() - before.round()).to_int_clamped(0, 250)
}

pub fn prefers_stillness() -> Bool { Window.matches_media("(prefers-reduced-motion: reduce)") }

// Calls `step` on each frame with a share that eases from 0 to 1, or just once for someone who has
// asked for less motion.
pub fn animate(milliseconds: Int, step: fn(F64)) {
  if not prefers_stillness() {
    start = await Window.next_frame()
    loop {
      share = (await Window.next_frame() - start) / F64(milliseconds)
      if share >= 1.0 { break }
      step(share * share * (3.0 - 2.0 * share))
    }
  }

  step(1.0)
}
