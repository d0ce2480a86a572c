// A player for the page tests, who opens shifts and drills and plays their scenes.
import test_tabs { BrowserTab, becomes_true, css, open_blank_tab, open_tab, wait }
import ../rules/plan { scene_of }
import ./reading { centers, text_of, time_drawn }
import ./stored { old_history, store_history, store_seen, store_side_on_lopsided }

pub fn wait_for_shelves(tab: BrowserTab) {
  expect becomes_true(3s, () => tab.count(css(".play .shelf")) > 0)
}

pub fn open_link(shift: Int, frame_rate: Int = 4) -> BrowserTab {
  tab = open_tab("/?shift={shift}")
  tab.set_frame_rate(frame_rate)
  tab
}

// Opens the shift with this number, and waits until its first scene is moving.
pub fn begin(shift: Int, frame_rate: Int = 10) -> BrowserTab {
  tab = open_link(shift, frame_rate: frame_rate)
  tab.click(css("button.primary"))
  wait_for_shelves(tab)
  tab
}

// The same for shift 7, on a touch screen.
pub fn begin_on_phone(width: Int, height: Int, frame_rate: Int = 4) -> BrowserTab {
  tab = open_blank_tab()
  tab.resize(width, height)
  tab.add_touch_screen()
  tab.visit("/?shift=7")
  tab.set_frame_rate(frame_rate)
  tab.click("Start shift 7")
  wait_for_shelves(tab)
  tab
}

pub fn open_with_old_save() -> BrowserTab {
  tab = open_blank_tab()
  store_history(tab, old_history)
  store_seen(tab, [7])
  tab.visit("/")
  tab.set_frame_rate(4)
  tab
}

pub fn open_grid() -> BrowserTab {
  tab = open_tab("/")
  tab.set_frame_rate(4)
  tab.click("Drills")
  tab
}

pub fn pick_kind(tab: BrowserTab, kind: Str) { tab.click(css(".kinds b", text: kind)) }

pub fn begin_drill(kind: Str) -> BrowserTab {
  tab = open_grid()
  pick_kind(tab, kind)
  tab
}

// Begins a drill of side-on, lopsided, once that kind has been saved at this level.
pub fn begin_side_on_lopsided(level: Int, endings: Str = "") -> BrowserTab {
  tab = open_grid()
  store_side_on_lopsided(tab, level, endings: endings)
  pick_kind(tab, "Side-on, lopsided")
  tab
}

// The clock of shift 7's first scene, in milliseconds.
pub fn scene_clock(tab: BrowserTab) -> Int { time_drawn(tab, scene_of(7, 0)) }

// Lets that scene run on to this time, which has to be a frame's.
pub fn run_to(tab: BrowserTab, time: Int) {
  wait(Duration.from_ms(time - scene_clock(tab)))
  expect scene_clock(tab) == time
}

pub fn name(index: Int) -> Text { "{Char("ABCDEFGHIJ"[index])}" }

pub fn choose(tab: BrowserTab, pair: (Int, Int)) {
  for index in [pair.0, pair.1] { tab.click("Shelf {name(index)}") }
}

// Chooses a pair, and waits until the call stands.
pub fn call(tab: BrowserTab, pair: (Int, Int)) {
  choose(tab, pair)
  expect becomes_true(1s, () => tab.count(css(".braking")) == 1)
}

// This takes two seconds, and goes by nothing but what the page draws.
pub fn the_collision(tab: BrowserTab) -> (Int, Int) {
  [pair] = foresee(tab) else panic("there should be exactly one collision course")
  pair
}

// Waits until the replay has appeared and has finished stretching.
pub fn wait_for_replay(tab: BrowserTab) {
  expect becomes_true(11s, () => tab.count(css(".replay")) == 1)
  wait(2500ms)
}

// Watches for two seconds, and returns every pair whose centers are going to come within 10 cm.
fn foresee(tab: BrowserTab) -> List<(Int, Int)> {
  before = centers(tab)
  wait(2s)
  after = centers(tab)
  var found = List<(Int, Int)>()
  for b in 0..after.size {
    for a in 0..b {
      offset = after[b] - after[a]
      drift = offset - (before[b] - before[a])
      steps = max(0.0 - offset.dot(drift) / drift.dot(drift), 0.0)
      if (offset + drift * steps).length() < 10.0 { found.push((a, b)) }
    }
  }

  found
}

pub fn move_on(tab: BrowserTab) {
  expect becomes_true(11s, () => tab.count(css(".replay")) == 1)
  tab.click(css(".replay button.primary"))
}

pub type Call = right | wrong | late

// Ends a scene that's about to begin, and leaves its shelves braking.
pub fn end_scene(tab: BrowserTab, how: Call) {
  wait_for_shelves(tab)
  if how == :late { return wait(8250ms) }
  answer = the_collision(tab)
  call(tab, if how == :right { answer } else if answer == (0, 1) { (0, 2) } else { (0, 1) })
}

// Plays these scenes and their replays, and returns each one's level and its number of shelves.
pub fn play(tab: BrowserTab, calls: [Call]) -> List<(Int, Int)> {
  var played = List<(Int, Int)>()
  for how in calls {
    wait_for_shelves(tab)
    level = text_of(tab, ".drilling b").replace("Level ", "").to_int() else panic("no level shows")
    played.push((level, tab.count(css(".shelf"))))
    end_scene(tab, how)
    move_on(tab)
  }

  played
}

pub fn skip_to_last_scene(tab: BrowserTab) {
  for _ in 0..8 {
    wait_for_shelves(tab)
    call(tab, (0, 1))
    move_on(tab)
  }

  wait_for_shelves(tab)
}

// Plays shift 7 to its summary. These are its collision courses, and what the player does.
//
//     1  110°  0.14  spots it at 2 s
//     2  142°  0.79  spots it at 2 s
//     3   31°  0.45  calls A and B
//     4   33°  0.80  runs out of time
//     5  125°  0.34  spots it at 2 s
//     6  151°  0.08  spots it at 2 s
//     7   72°  0.34  spots it at 2 s
//     8   40°  0.08  spots it at 4 s
//     9  106°  0.69  runs out of time
//
// In scene 3, A and B cross at 164° with a speed gap of 0.14.
pub fn play_shift_seven(tab: BrowserTab) {
  for scene in 1..=9 {
    wait_for_shelves(tab)
    pair = the_collision(tab)
    if scene == 8 { wait(2s) }
    if scene == 3 { call(tab, (0, 1)) } else if scene != 4 and scene != 9 { call(tab, pair) }
    move_on(tab)
  }
}
