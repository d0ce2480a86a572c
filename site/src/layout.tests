// A phone, or a window that's zoomed in, has to offer all that a large window does.
import test_tabs { BrowserTab, css, wait }
import ./player { begin, call, move_on, numbers, skip_to_last_scene, wait_for_replay }

with test_tabs

fn replay_in_window(width: Int, height: Int) -> BrowserTab {
  tab = begin(7, frame_rate: 4)
  tab.resize(width, height)
  call(tab, (2, 3))
  wait_for_replay(tab)
  tab
}

test "the keyboard can turn the floor in a window that's zoomed in" {
  tab = replay_in_window(640, 360)
  before = numbers(tab, ".floor", "transform")
  tab.press_in("Turn left", "enter")
  wait(2s)

  expect numbers(tab, ".floor", "transform") != before
}

test "a pair that's reached by Tab isn't hidden behind the button that leads on" {
  tab = replay_in_window(360, 640)
  for _ in 0..2 { tab.press("tab") }
  row = tab.bounding_box(css(".findings li:last-child button:focus"))

  expect row.y + row.height <= tab.bounding_box("Next scene").y
}

test "a scene's points aren't cut off on a phone" {
  set_time_limit(180s)
  tab = begin(7, frame_rate: 4)
  tab.resize(360, 640)
  skip_to_last_scene(tab)
  move_on(tab)

  expect not tab.overflows_horizontally(css(":has(> table)"))
}

test "the whole floor shows on a phone that's on its side" {
  tab = begin(7, frame_rate: 4)
  tab.resize(740, 300)
  floor = tab.bounding_box(css(".floor"))

  expect floor.y + floor.height <= 300.0
}
