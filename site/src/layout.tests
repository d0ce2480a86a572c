// A phone, or a window that's zoomed in, has to offer all that a large window does.
import test_tabs { BoundingBox, BrowserTab, css, wait }
import ./helpers/player {
  Move, begin, begin_drill, begin_on_phone, begin_side_on_lopsided, call, end_scene, from_memory,
  move_on, open_with_old_save, play, skip_to_last_scene, wait_for_replay, wait_for_shelves,
}
import ./helpers/reading { numbers }

with test_tabs

fn replay_in_window(width: Int, height: Int) -> BrowserTab {
  tab = begin(7, frame_rate: 4)
  tab.resize(width, height)
  call(tab, (2, 3))
  wait_for_replay(tab)
  tab
}

test "the keyboard can turn the floor in a window that's zoomed in" {
  tab = replay_in_window(640, 360)
  before = numbers(tab, ".floor", "transform")
  tab.press_in("Turn left", "enter")
  wait(2s)

  expect numbers(tab, ".floor", "transform") != before
}

test "a pair that's reached by Tab isn't hidden behind the button that leads on" {
  tab = replay_in_window(360, 640)
  for _ in 0..2 { tab.press("tab") }
  row = tab.bounding_box(css(".findings li:last-child button:focus"))

  expect row.y + row.height <= tab.bounding_box("Next scene").y
}

test "a scene's points aren't cut off on a phone" {
  set_time_limit(180s)
  tab = begin(7, frame_rate: 4)
  tab.resize(360, 640)
  skip_to_last_scene(tab)
  move_on(tab)

  expect not tab.overflows_horizontally(css(":has(> table)"))
}

fn scrolled(tab: BrowserTab) -> F64 { 0.0 - tab.bounding_box(css("html")).y }

test "a replay and the summary open at the top, however far the last screen was scrolled" {
  set_time_limit(180s)
  tab = begin_on_phone(360, 640)
  play(tab, from_memory(7, 0s))

  for (button, screen) in [("Replay 9", ".replay"), ("Back to the summary", ".summary")] {
    tab.scroll_by(css("main .hint"), 0.0, 10_000.0)
    expect scrolled(tab) > 100.0
    tab.tap(button)
    expect tab.count(css(screen)) == 1 and scrolled(tab) == 0.0
  }
}

test "the whole floor shows on a phone that's on its side" {
  tab = begin(7, frame_rate: 4)
  tab.resize(740, 300)
  floor = tab.bounding_box(css(".floor"))

  expect floor.y + floor.height <= 300.0
}

const windows = [
  (1280, 720), (1000, 400), (820, 1100), (761, 400), (740, 300), (640, 360), (568, 320), (430, 800),
  (360, 640), (320, 480),
]

fn is_in_window(box: BoundingBox, width: Int, height: Int) -> Bool {
  box.x > -1.0
    and box.y > -1.0
    and box.x + box.width < F64(width + 1)
    and box.y + box.height < F64(height + 1)
}

test "in any window, the whole floor and the countdown show during play" {
  set_time_limit(120s)
  tab = begin(7, frame_rate: 4)
  for (width, height) in windows {
    tab.resize(width, height)
    for box in tab.bounding_boxes(css(".floor, .countdown > *")) {
      expect is_in_window(box, width, height)
    }
  }
}

test "in any window, Tab brings each of the replay's controls into plain view" {
  set_time_limit(300s)
  tab = replay_in_window(1280, 720)
  controls = css(".replay :is(button, input)")
  count = tab.bounding_boxes(controls).size

  for (width, height) in windows {
    tab.resize(width, height)
    expect tab.bounding_boxes(controls).size == count
    tab.focus("Sound")
    for _ in 0..count {
      tab.press("tab")
      focused = tab.bounding_box(css(".replay :focus"))
      middle = BoundingBox { ..focused, y: focused.y + focused.height / 2.0, height: 0.0 }
      expect is_in_window(middle, width, height)

      // The button that leads on floats over the list in an upright window.
      if tab.is_focused("Next scene") { continue }
      expect tab.bounding_boxes(controls).count(box => box.overlaps(focused)) == 1
    }
  }
}

test "in any window, nothing in the summary is cut off at the side" {
  set_time_limit(300s)
  tab = begin(7, frame_rate: 4)
  skip_to_last_scene(tab)
  move_on(tab)

  for (width, height) in windows {
    tab.resize(width, height)
    expect not tab.overflows_horizontally(css("html, .summary .panel, :has(> table), td"))
    expect tab.texts(css("td:nth-child(3)")).join(", ")
      == "C and D, B and D, A and F, A and B, A and D, C and G, E and H, A and C, C and F"
  }
}

// The verdict, the answer's row and the button that leads on all show whole, and apart.
fn expect_the_outcome_shows(tab: BrowserTab, width: Int, height: Int) {
  boxes = tab.bounding_boxes(css(".verdict, .findings .collision, .replay .primary"))
  expect boxes.size == 3 and tab.bounding_box(css("html")).y == 0.0
  for box in boxes {
    expect is_in_window(box, width, height) and boxes.count(other => box.overlaps(other)) == 1
  }
}

test "on a phone, the button that leads on doesn't hide the answer" {
  set_time_limit(180s)
  tab = begin(2027, frame_rate: 4)
  tab.resize(390, 800)
  skip_to_last_scene(tab)
  wait(3s)
  call(tab, (0, 1))
  wait_for_replay(tab)

  expect tab.texts(css(".verdict h2, .replay .primary, .collision .names"))
    == ["Not those two", "See what fools you", "A and I"]
  expect_the_outcome_shows(tab, 390, 800)
}

const tall_phones = [(390, 800), (360, 720), (375, 812), (412, 915), (430, 740), (600, 960)]

// In shift 327's first scene, a call of A and B gets the longest verdict that there is.
test "on any tall phone, each kind of verdict shows with the answer and the way on" {
  set_time_limit(180s)
  (shift, pair) = each((7, some((2, 3))), (7, some((0, 1))), (7, none), (327, some((0, 1))))
  tab = begin(shift, frame_rate: 4)
  if pair is some(called) { call(tab, called) }
  wait_for_replay(tab)

  for (width, height) in tall_phones {
    tab.resize(width, height)
    expect_the_outcome_shows(tab, width, height)
  }
}

test "in any window, the grid is three by three, and Tab brings each kind into view" {
  set_time_limit(180s)
  tab = open_with_old_save()
  tab.click("Drills")

  for (width, height) in windows {
    tab.resize(width, height)
    expect not tab.overflows_horizontally(css("html, .kinds button, .kinds b, .advice"))
    tiles = tab.bounding_boxes(css(".kinds button"))
    expect 9.all_below(i => tiles[i].x == tiles[i % 3].x and tiles[i].y == tiles[i / 3 * 3].y)
    expect tiles[0].x < tiles[1].x < tiles[2].x and tiles[0].y < tiles[3].y < tiles[6].y
    advice = tab.bounding_box(css(".advice"))
    expect not advice.overlaps(tab.bounding_box(css(".suggested svg g + g")))

    tab.focus("Back")
    for place in 1..=9 {
      tab.press("tab")
      tile = tab.bounding_box(css(".kinds li:nth-child({place}) button:focus"))
      middle = BoundingBox { ..tile, y: tile.y + tile.height / 2.0, height: 0.0 }
      expect is_in_window(middle, width, height)
    }
  }
}

test "in any window, a drill's scene shows the whole floor, the kind and the level" {
  set_time_limit(180s)

  // The longest name, beside a score of four figures.
  tab = begin_drill("Oncoming, lopsided")
  play(tab, [:right, :right])
  wait_for_shelves(tab)

  for (width, height) in windows.list() + [(390, 800)] {
    tab.resize(width, height)
    expect tab.texts(css(".drilling")) == ["Oncoming, lopsided Level 4"]
    expect not tab.overflows_horizontally(css("html, .drilling"))
    boxes = tab.bounding_boxes(css(".floor, .countdown > *, .drilling, .lamps, .score"))
    for box in boxes {
      expect is_in_window(box, width, height) and boxes.count(other => box.overlaps(other)) == 1
    }
  }
}

test "on any tall phone, a drill's verdict shows with the answer and the way on" {
  set_time_limit(180s)
  tab = begin_side_on_lopsided(9)

  for move in [Move.right, Move.wrong, Move.late] {
    end_scene(tab, move)
    wait_for_replay(tab)
    for (width, height) in tall_phones {
      tab.resize(width, height)
      expect_the_outcome_shows(tab, width, height)
    }

    move_on(tab)
  }
}

test "in any window, nothing on a drill's last screen is cut off at the side" {
  set_time_limit(300s)
  tab = begin_side_on_lopsided(1, endings: "9,9,9,9,9,9,9,9,9")
  play(tab, List.filled(9, Move.wrong))
  expect tab.count(css(".endings li")) == 10

  for (width, height) in windows {
    tab.resize(width, height)
    expect not tab.overflows_horizontally(css("html, .panel, :has(> table), td, .endings li"))
  }
}
