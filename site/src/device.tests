// The time from one frame to the next, up to where it would count as a stall.
type Microseconds = Int where 0 <= it <= 249_000

// What the page's clock reads after each of these frames.
fn readings(frames: [F64]) -> List<Int> {
  var clock: List<Int> = [0]
  for i in 1..frames.size {
    clock.push(clock[i - 1] + frame_gap(frames[i - 1], frames[i]))
  }

  clock
}

fn keeps_time(frames: [F64]) -> Bool {
  clock = readings(frames)
  frames.size.all_below(i => (F64(clock[i]) - (frames[i] - frames[0])).abs() <= 1.0)
}

test "the clock stays within a millisecond of real time, on any screen" {
  rate = each(24.0, 30.0, 59.94, 60.0, 75.0, 90.0, 120.0, 144.0, 165.0, 240.0, 360.0, 1500.0)
  opened = each(0.0, 1234.5, 86_400_000.3)
  count = (rate * 9.0).to_int_clamped(0, 20_000)

  expect keeps_time(List.filled_by(count, i => opened + F64(i) * 1000.0 / rate))
}

test "the clock keeps time when frames come unevenly" (opened: u32, gaps: List<Microseconds>) {
  var frames: List<F64> = [F64(opened) / 10.0]
  for i, gap in gaps { frames.push(frames[i] + F64(gap) / 1000.0) }

  expect keeps_time(frames)
}

test "a stall costs a quarter of a second at most, and the clock never runs backward" {
  expect readings([0.0, 250.0, 501.0, 60_000.0, 59_990.0]) == [0, 250, 500, 750, 750]
}
