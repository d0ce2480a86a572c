// What the page needs to know about the screen that it's on.

const upright = "(max-width: 700px) and (orientation: portrait)"

pub var is_upright = Window.matches_media(upright)

task follow_the_window {
  loop {
    await Window.wait_for(["resize"])
    @is_upright = Window.matches_media(upright)
  }
}

// The milliseconds between two frames. A hidden tab gets no frames, so a long gap counts as a short
// one, and the page waits for whoever has looked away. Each time is rounded by itself, so that no
// fractions are lost along the way.
pub fn frame_gap(before: F64, now: F64) -> Size {
  (now.round() - before.round()).to_int_clamped(0, 250)
}
