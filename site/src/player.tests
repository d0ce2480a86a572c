// A player for the page tests. It finds the collision from nothing but what the page draws.
import test_tabs { BrowserTab, becomes_true, css, open_blank_tab, open_tab, wait }
import ./rules/point { Point }
import ./rules/scene { Scene }
import ./sound { Speaker }

// With this, a test can list the tones that were started, and doesn't need Chromium for them.
pub data FakeSpeaker {}

pub FakeSpeaker is Speaker {
  fn wake(self) {}
  fn start_tone(self, _hertz: F64, _delay: Duration) {}
}

// The numbers in an attribute such as "matrix(1 0 0 1 20 30)" or "10,20 30,40".
pub fn numbers(tab: BrowserTab, selector: Str, attribute: Str) -> List<F64> {
  text = tab.attribute(css(selector), attribute) else panic("{selector} has no {attribute}")
  spaced = text.replace("(", " ").replace(")", " ").replace(",", " ")
  spaced.split(' ').list().filter_map(word => word.to_float())
}

pub fn text_of(tab: BrowserTab, selector: Str) -> Text { tab.texts(css(selector)).join(" | ") }

// Where each shelf is drawn, in centimeters.
pub fn centers(tab: BrowserTab) -> List<Point> {
  List.filled_by(tab.count(css(".shelf")), index => {
    matrix = numbers(tab, ".shelf.paint-{index}", "transform")
    Point { x: matrix[4], y: matrix[5] }
  })
}

// How far along their courses the shelves are drawn, in milliseconds. They all have to agree.
pub fn time_drawn(tab: BrowserTab, scene: Scene) -> Int {
  drawn = centers(tab)
  (start, velocity) = (Point.of(scene.shelves[0].start), Point.of(scene.shelves[0].velocity))
  time = ((drawn[0] / 100.0 - start).dot(velocity) / velocity.dot(velocity)).round()

  expect drawn.size == scene.shelves.size
  for index, shelf in scene.shelves {
    wanted = Point.of(shelf.start) + Point.of(shelf.velocity) * time
    expect (drawn[index] - wanted * 100.0).length() < 0.02
  }

  time.to_int_clamped()
}

pub fn wait_for_shelves(tab: BrowserTab) {
  expect becomes_true(3s, () => tab.count(css(".play .shelf")) > 0)
}

// Opens the shift with this number, and waits until its first scene is moving.
pub fn begin(shift: Int, frame_rate: Int = 10) -> BrowserTab {
  tab = open_tab("/?shift={shift}")
  tab.set_frame_rate(frame_rate)
  tab.click(css("button.primary"))
  wait_for_shelves(tab)
  tab
}

// The same for shift 7, on a touch screen.
pub fn begin_on_phone(width: Int, height: Int, frame_rate: Int = 4) -> BrowserTab {
  tab = open_blank_tab()
  tab.resize(width, height)
  tab.add_touch_screen()
  tab.visit("/?shift=7")
  tab.set_frame_rate(frame_rate)
  tab.click("Start shift 7")
  wait_for_shelves(tab)
  tab
}

pub fn name(index: Int) -> Text { "{Char("ABCDEFGHIJ"[index])}" }

pub fn choose(tab: BrowserTab, pair: (Int, Int)) {
  for index in [pair.0, pair.1] { tab.click("Shelf {name(index)}") }
}

// Chooses a pair, and waits until the call stands.
pub fn call(tab: BrowserTab, pair: (Int, Int)) {
  choose(tab, pair)
  expect becomes_true(1s, () => tab.count(css(".braking")) == 1)
}

pub fn the_collision(tab: BrowserTab) -> (Int, Int) {
  [pair] = foresee(tab) else panic("there should be exactly one collision course")
  pair
}

// Waits until the replay has appeared and has finished stretching.
pub fn wait_for_replay(tab: BrowserTab) {
  expect becomes_true(11s, () => tab.count(css(".replay")) == 1)
  wait(2500ms)
}

// Watches for two seconds, and returns every pair whose centers are going to come within 10 cm.
fn foresee(tab: BrowserTab) -> List<(Int, Int)> {
  before = centers(tab)
  wait(2s)
  after = centers(tab)
  var found = List<(Int, Int)>()
  for b in 0..after.size {
    for a in 0..b {
      offset = after[b] - after[a]
      drift = offset - (before[b] - before[a])
      steps = max(0.0 - offset.dot(drift) / drift.dot(drift), 0.0)
      if (offset + drift * steps).length() < 10.0 { found.push((a, b)) }
    }
  }

  found
}

pub fn move_on(tab: BrowserTab) {
  expect becomes_true(11s, () => tab.count(css(".replay")) == 1)
  tab.click(css(".replay button.primary"))
}

pub fn skip_to_last_scene(tab: BrowserTab) {
  for _ in 0..8 {
    wait_for_shelves(tab)
    call(tab, (0, 1))
    move_on(tab)
  }

  wait_for_shelves(tab)
}

// Plays shift 7 to its summary. These are its collision courses, and what the player does.
//
//     1  110°  0.14  spots it at 2 s
//     2  142°  0.79  spots it at 2 s
//     3   31°  0.45  calls A and B
//     4   33°  0.80  runs out of time
//     5  125°  0.34  spots it at 2 s
//     6  151°  0.08  spots it at 2 s
//     7   72°  0.34  spots it at 2 s
//     8   40°  0.08  spots it at 4 s
//     9  106°  0.69  runs out of time
//
// In scene 3, A and B cross at 164° with a speed gap of 0.14.
pub fn play_shift_seven(tab: BrowserTab) {
  for scene in 1..=9 {
    wait_for_shelves(tab)
    pair = the_collision(tab)
    if scene == 8 { wait(2s) }
    if scene == 3 { call(tab, (0, 1)) } else if scene != 4 and scene != 9 { call(tab, pair) }
    move_on(tab)
  }
}
