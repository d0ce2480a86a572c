// In the first scene of shift 7, C and D meet at (14.478, 9.297) after 10.017 s. A and B are 3.230
// m apart across their drift, of which their outlines take up 0.677 m and 0.782 m, so they clear by
// 1.77 m. That's after 9.274 s.
import test_tabs { BrowserTab, css, wait }
import ../helpers/player { begin, call, wait_for_replay, wait_for_shelves }
import ../helpers/reading { centers, numbers, text_of }
import ../rules/point { Point }

with test_tabs

fn replay_after(pair: (Int, Int)) -> BrowserTab {
  tab = begin(7)
  wait(2s)
  call(tab, pair)
  wait_for_replay(tab)
  tab
}

// The two ends of a line in the picture.
fn ends(tab: BrowserTab, selector: Str) -> (Point, Point) {
  [x, y, to_x, to_y] = numbers(tab, selector, "points") else panic("{selector} isn't a line")
  (Point { x, y }, Point { x: to_x, y: to_y })
}

fn distance_from(line: (Point, Point), point: Point) -> F64 {
  (along, offset) = (line.1 - line.0, point - line.0)
  (along.x * offset.y - along.y * offset.x).abs() / along.length()
}

test "a right call is praised, and the replay stops at the meeting" {
  tab = replay_after((3, 2))

  expect text_of(tab, ".verdict *") == "Spotted! +775 | You called C and D with 6.0 s to spare."
  expect text_of(tab, ".names") == "C and D your call | A and B"
  expect text_of(tab, ".by") == "meet | 1.77 m"
  expect text_of(tab, ".findings small")
    == "110°, speeds 0.14 m/s apart | 46°, speeds 0.39 m/s apart"
  expect text_of(tab, ".tag") == "C·D meet | A·B 1.77 m" and text_of(tab, ".clock") == "10.0 s"
  for index in [2, 3] {
    expect (centers(tab)[index] - Point { x: 1447.8, y: 929.7 }).length() < 0.1
  }
}

test "a wrong call is shown its own gap first" {
  tab = replay_after((0, 1))

  expect text_of(tab, ".verdict *")
    == "Not those two | A and B clear by 1.77 m. It was C and D that would have met."
  expect text_of(tab, ".flag.lit") == "A | B" and text_of(tab, ".tag.lit") == "A·B 1.77 m"
  expect text_of(tab, ".clock") == "9.3 s" and text_of(tab, ".score b") == "0"

  // The floor has turned to show the gap at its full length, and a meter is now 40.96 units.
  (from, to) = ends(tab, ".lit .gap")
  expect from.y == to.y and (from.x - to.x).abs().is_near(1.771 * 40.96, 0.1)
  (left, right) = ends(tab, ".close-up polyline")
  expect (left - right).length().is_near(1.77, 0.015)
}

// In the first scene of shift 327, A and B would pass within 1.56 m after 24.7 s, off the floor.
test "a pair that's still closing at the floor's edge isn't said to clear by the gap that's left" {
  tab = begin(327)
  call(tab, (0, 1))
  wait_for_replay(tab)

  expect text_of(tab, ".verdict p")
    == "A and B are 2.97 m apart, and still closing, when one leaves the floor. It was B and D that would have met."
  expect text_of(tab, "[aria-pressed=true] .edge") == "and still closing when one leaves the floor"
  expect tab.count(css(".edge")) == 1
}

test "a long replay's ruler is marked every four seconds, and its clock stops at the floor's edge" {
  tab = begin(327)
  wait(2s)
  call(tab, (0, 1))
  wait_for_replay(tab)

  expect text_of(tab, "[aria-pressed=true] .edge") == "and still closing when one leaves the floor"
  expect text_of(tab, ".ruler text") == "4 s | 8 s | 12 s | 16 s"
  expect text_of(tab, ".clock") == "17.3 s"
}

test "a scene with no call says which pair it was" {
  tab = begin(7)
  wait_for_replay(tab)

  expect text_of(tab, ".verdict *")
    == "The brakes got there first | It was C and D that would have met."
  expect text_of(tab, ".names") == "C and D | A and B"
}

test "only the answer's tubes go through the collision, from whichever side it's seen" {
  tab = replay_after((2, 3))
  var seen = Set<Text>()
  for _ in 0..3 {
    burst = Point { x: numbers(tab, ".core", "cx")[0], y: numbers(tab, ".core", "cy")[0] }
    distances = [0, 1, 2, 3].map(index => distance_from(ends(tab, ".paint-{index} .spine"), burst))
    expect distances.map(distance => distance < 0.1) == [false, false, true, true]
    seen.add("{burst.x}")
    tab.click("Turn left")
    wait(1500ms)
  }

  expect seen.size == 3
}

test "the paths rise with time, and lie on the floor again when they're flattened" {
  tab = replay_after((2, 3))
  expect text_of(tab, ".ruler text") == "2 s | 4 s | 6 s | 8 s | 10 s | 12 s"
  (foot, top) = ends(tab, ".paint-2 .spine")
  (start, end) = ends(tab, ".paint-2 .path")
  expect foot == start and top.x == end.x and (end.y - top.y).is_near(410.0, 0.02)

  tab.click("Flatten")
  wait(2s)

  // C starts at (14.949, 2.596) and goes at (-0.047, 0.669), and a meter is 50 units from above.
  expect numbers(tab, ".paint-2 .spine", "points") == [767.44, 149.78, 739.24, 551.18]
  expect tab.is_visible("Stretch") and tab.is_disabled("Turn left")
}

test "a tube's walls run beside its middle, and the ruler measures its height" {
  tab = replay_after((2, 3))
  (foot, top) = ends(tab, ".paint-2 .spine")
  for nth in 1..=4 {
    wall = numbers(tab, ".course.paint-2 polygon:nth-of-type({nth})", "points")
    edge = Point { x: wall[6] - wall[0], y: wall[7] - wall[1] }
    expect (edge - (top - foot)).length() < 0.05
  }

  // Twelve seconds take up 410 units, so the ten between the first mark and the last take 341.7.
  [first, last] = ["first", "last"].map(end => numbers(tab, ".ruler text:{end}-of-type", "y")[0])
    else panic("two marks")
  expect (first - last).is_near(341.67, 0.01)
}

test "a close-up shows the two outlines where they're closest" {
  tab = replay_after((2, 3))

  // After 9.274 s, A is at (11.42, 3.84) and B is at (14.67, 3.48).
  for (index, center) in [(0, Point { x: 11.42, y: 3.84 }), (1, Point { x: 14.67, y: 3.48 })] {
    outline = numbers(tab, ".close-up .paint-{index}", "points")
    middle = Point { x: outline[0] + outline[4], y: outline[1] + outline[5] } / 2.0
    expect (middle - center).length() < 0.015
  }
}

test "choosing a pair lights it up and goes to its closest moment" {
  tab = replay_after((2, 3))
  tab.click(css(".findings li:nth-child(2) button"))
  wait(2s)

  expect text_of(tab, ".flag.lit") == "A | B" and text_of(tab, ".clock") == "9.3 s"
  expect text_of(tab, "[aria-pressed=true] .names") == "A and B"
}

fn lit_tubes(tab: BrowserTab) -> List<Int> {
  [0, 1, 2, 3].filter(index => tab.count(css(".course.lit.paint-{index}")) == 1)
}

test "the answer's tubes stay lit, whichever pair is chosen" {
  tab = replay_after((0, 2))
  expect lit_tubes(tab) == [0, 2, 3]
  tab.click(css(".findings li:nth-child(2) button"))
  expect lit_tubes(tab) == [0, 1, 2, 3]
  tab.click(css(".findings .collision"))

  expect lit_tubes(tab) == [2, 3]
}

test "the replay can be wound back, played, paused and played again from its end" {
  set_time_limit(120s)
  tab = replay_after((2, 3))
  tab.type("Time", "0")
  expect (centers(tab)[0] - Point { x: 267.7, y: 1200.2 }).length() < 0.1
  tab.click("Play")
  wait(3s)
  tab.click("Pause")
  wait(1s)
  expect text_of(tab, ".clock") == "3.0 s"
  tab.click("Play")
  wait(20s)
  expect text_of(tab, ".clock") == "12.0 s"
  tab.click("Play")
  wait(1s)
  expect text_of(tab, ".clock") == "1.0 s"
}

test "the replay plays in real time on a fast screen" {
  set_time_limit(120s)
  tab = replay_after((2, 3))
  tab.type("Time", "0")
  tab.set_frame_rate(144)
  tab.click("Play")
  wait(2s)

  expect text_of(tab, ".clock") == "2.0 s"
}

test "winding the replay while it opens keeps that time, and still stretches the paths" {
  tab = begin(7)
  call(tab, (2, 3))
  wait(1s)
  tab.type("Time", "4000")
  wait(3s)

  expect text_of(tab, ".clock") == "4.0 s" and numbers(tab, ".ruler", "opacity") == [1.0]
}

test "dragging turns the floor, until the pointer is let go" {
  tab = replay_after((2, 3))
  before = numbers(tab, ".floor", "transform")
  tab.point_at(css(".tower"), 100.0, 100.0)
  tab.pointer_down()
  tab.point_at(css(".tower"), 200.0, 100.0)
  tab.pointer_up()
  after = numbers(tab, ".floor", "transform")
  tab.point_at(css(".tower"), 300.0, 100.0)

  expect after != before and numbers(tab, ".floor", "transform") == after

  // A button goes on from where the drag left it.
  dragged = turn_of(tab)
  tab.click("Turn right")
  wait(2s)
  expect turn_of(tab).is_near(dragged - 30.0, 0.01)
}

// How far the floor is turned in the picture, in degrees.
fn turn_of(tab: BrowserTab) -> F64 {
  matrix = numbers(tab, ".floor", "transform")
  (0.0 - matrix[2]).atan2(matrix[0]).to_degrees()
}

test "two quick presses of a Turn button turn the floor twice" {
  tab = replay_after((2, 3))
  before = turn_of(tab)
  tab.click("Turn left")
  wait(200ms)
  tab.click("Turn left")
  wait(2s)

  expect (turn_of(tab) - before).is_near(60.0, 0.01)
}

test "each press of a Turn button counts, however soon it comes, even while the replay opens" {
  set_time_limit(120s)
  (first_wait, between) = (each(0ms, 500ms, 2500ms), each(0ms, 200ms, 1s))
  tab = begin(7)
  call(tab, (2, 3))
  wait(900ms + first_wait)
  for side in ["left", "left", "right", "left", "left"] {
    tab.click("Turn {side}")
    wait(between)
  }

  wait(3s)
  expect turn_of(tab).is_near(-24.0 + 3.0 * 30.0, 0.01)
}

test "with less motion asked for, the replay jumps to its end" {
  tab = begin(7)
  tab.set_reduced_motion(true)
  call(tab, (2, 3))
  wait(1600ms)

  expect text_of(tab, ".clock") == "10.0 s" and numbers(tab, ".ruler", "opacity") == [1.0]
}

test "Enter moves on by one scene, however often it's pressed" {
  tab = replay_after((2, 3))
  for _ in 0..3 { tab.press("enter") }
  expect text_of(tab, ".announcement *") == "Scene 2 | 5 shelves, one collision course"
  wait_for_shelves(tab)
  tab.press("e")

  expect text_of(tab, "h2") == "Which will E meet?" and text_of(tab, ".score b") == "775"
}
