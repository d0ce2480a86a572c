// A player for the page tests, who opens shifts and drills and plays their scenes.
import test_tabs { BrowserTab, becomes_true, css, open_blank_tab, open_tab, wait }
import ../rules/plan { scene_of }
import ./reading { centers, time_drawn }
import ./stored { old_history, store_history, store_seen, store_side_on_lopsided }

pub fn wait_for_shelves(tab: BrowserTab) {
  expect becomes_true(3s, () => tab.count(css(".play .shelf")) > 0)
}

pub fn open_link(shift: Int, frame_rate: Int = 4) -> BrowserTab {
  tab = open_tab("/?shift={shift}")
  tab.set_frame_rate(frame_rate)
  tab
}

// Opens the shift with this number, and waits until its first scene is moving.
pub fn begin(shift: Int, frame_rate: Int = 10) -> BrowserTab {
  tab = open_link(shift, frame_rate: frame_rate)
  tab.click(css("button.primary"))
  wait_for_shelves(tab)
  tab
}

// The same for shift 7, on a touch screen.
pub fn begin_on_phone(width: Int, height: Int, frame_rate: Int = 4) -> BrowserTab {
  tab = open_blank_tab()
  tab.resize(width, height)
  tab.add_touch_screen()
  tab.visit("/?shift=7")
  tab.set_frame_rate(frame_rate)
  tab.click("Start shift 7")
  wait_for_shelves(tab)
  tab
}

pub fn open_with_old_save() -> BrowserTab {
  tab = open_blank_tab()
  store_history(tab, old_history)
  store_seen(tab, [7])
  tab.visit("/")
  tab.set_frame_rate(4)
  tab
}

pub fn open_grid() -> BrowserTab {
  tab = open_tab("/")
  tab.set_frame_rate(4)
  tab.click("Drills")
  tab
}

pub fn pick_kind(tab: BrowserTab, kind: Str) { tab.click(css(".kinds b", text: kind)) }

pub fn begin_drill(kind: Str) -> BrowserTab {
  tab = open_grid()
  pick_kind(tab, kind)
  tab
}

// Begins a drill of side-on, lopsided, once that kind has been saved at this level.
pub fn begin_side_on_lopsided(level: Int, endings: Str = "") -> BrowserTab {
  tab = open_grid()
  store_side_on_lopsided(tab, level, endings: endings)
  pick_kind(tab, "Side-on, lopsided")
  tab
}

// The clock of shift 7's first scene, in milliseconds.
pub fn scene_clock(tab: BrowserTab) -> Int { time_drawn(tab, scene_of(7, 0)) }

// Lets that scene run on to this time, which has to be a frame's.
pub fn run_to(tab: BrowserTab, time: Int) {
  wait(Duration.from_ms(time - scene_clock(tab)))
  expect scene_clock(tab) == time
}

pub fn name(index: Int) -> Text { "{Char("ABCDEFGHIJ"[index])}" }

pub fn choose(tab: BrowserTab, pair: (Int, Int)) {
  for index in [pair.0, pair.1] { tab.click("Shelf {name(index)}") }
}

// Chooses a pair, and waits until the call stands.
pub fn call(tab: BrowserTab, pair: (Int, Int)) {
  choose(tab, pair)
  expect becomes_true(1s, () => tab.count(css(".braking")) == 1)
}

// This takes two seconds, and goes by nothing but what the page draws.
pub fn the_collision(tab: BrowserTab) -> (Int, Int) {
  [pair] = foresee(tab) else panic("there should be exactly one collision course")
  pair
}

// Waits until the replay has appeared and has finished stretching.
pub fn wait_for_replay(tab: BrowserTab) {
  expect becomes_true(11s, () => tab.count(css(".replay")) == 1)
  wait(2500ms)
}

// Watches for two seconds, and returns every pair whose centers are going to come within 10 cm.
fn foresee(tab: BrowserTab) -> List<(Int, Int)> {
  before = centers(tab)
  wait(2s)
  after = centers(tab)
  var found = List<(Int, Int)>()
  for b in 0..after.size {
    for a in 0..b {
      offset = after[b] - after[a]
      drift = offset - (before[b] - before[a])
      steps = max(0.0 - offset.dot(drift) / drift.dot(drift), 0.0)
      if (offset + drift * steps).length() < 10.0 { found.push((a, b)) }
    }
  }

  found
}

pub fn move_on(tab: BrowserTab) {
  expect becomes_true(11s, () => tab.count(css(".replay")) == 1)
  tab.click(css(".replay button.primary"))
}

// What the player does in one scene. All but a blind call begin by watching for the collision, so
// `right` and `wrong` are called at 2 s.
pub type Move =
  | right
  | right_at(time: Duration)
  | wrong
  | late
  | blind(pair: (Int, Int), time: Duration)

// Ends a scene that's about to begin, and leaves its shelves braking.
pub fn end_scene(tab: BrowserTab, move: Move) {
  wait_for_shelves(tab)
  match move {
    :right => call(tab, the_collision(tab))
    :right_at(time) => {
      answer = the_collision(tab)
      wait(time - 2s)
      call(tab, answer)
    }
    :wrong => call(tab, if the_collision(tab) == (0, 1) { (0, 2) } else { (0, 1) })
    :late => {
      _ = the_collision(tab)
      wait(6250ms)
    }
    :blind(pair, time) => {
      wait(time)
      call(tab, pair)
    }
  }
}

// Plays a scene for each move, and leaves its replay. Nine moves lead to the summary.
pub fn play(tab: BrowserTab, moves: [Move]) {
  for move in moves {
    end_scene(tab, move)
    move_on(tab)
  }
}

// Opens the shift's link in a new tab, and plays it.
pub fn play_shift(shift: Int, moves: [Move]) -> BrowserTab {
  tab = begin(shift, frame_rate: 4)
  play(tab, moves)
  tab
}

// The moves of a player who knows the shift's nine answers, and calls each at this time.
pub fn from_memory(shift: Int, time: Duration) -> List<Move> {
  List.filled_by(9, index => {
    answer = scene_of(shift, index).answer
    Move.blind((answer.low, answer.high), time)
  })
}

// Goes on from a shift's first scene, which has been called, and stops as the last call stands.
pub fn spot_the_rest(tab: BrowserTab, shift: Int, time: Duration) {
  for move in from_memory(shift, time)[1..] {
    move_on(tab)
    end_scene(tab, move)
  }
}

pub fn skip_to_last_scene(tab: BrowserTab) {
  play(tab, List.filled(8, Move.blind((0, 1), 0s)))
  wait_for_shelves(tab)
}
