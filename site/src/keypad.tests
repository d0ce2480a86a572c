// A key counts once, as it's pressed. In scene 1 of shift 7, the answer is C and D.
import test_tabs { BrowserTab, becomes_true, css, wait }
import ./player { FakeSpeaker, begin_on_phone, text_of }
import ./sound { Speaker }
import ./waiting { run_to }

with test_tabs, Speaker = FakeSpeaker {}

fn press(tab: BrowserTab, letter: Str, finger: Int = 1) {
  tab.finger_down("Shelf {letter}", 15.0, 15.0, finger: finger)
}

fn prompt(tab: BrowserTab) -> Text { text_of(tab, "h2") }

fn verdict(tab: BrowserTab) -> Text {
  tab.set_frame_rate(4)
  expect becomes_true(11s, () => tab.count(css(".replay")) == 1)
  text_of(tab, ".verdict h2")
}

test "two thumbs that overlap both count" {
  set_time_limit(120s)
  tab = begin_on_phone(390, 800, frame_rate: 100)
  run_to(tab, 2000)
  press(tab, "C")
  run_to(tab, 2070)
  press(tab, "D", finger: 2)
  run_to(tab, 2090)
  tab.finger_up()
  tab.finger_up(finger: 2)

  expect prompt(tab) == "Calling C and D"
  expect verdict(tab) == "Spotted! +767"
}

test "a fix that's pressed in time counts, though it's lifted too late" {
  set_time_limit(120s)
  tab = begin_on_phone(390, 800, frame_rate: 10)
  tab.tap("Shelf C")
  run_to(tab, 4000)
  tab.tap("Shelf A")
  run_to(tab, 4700)
  press(tab, "D")
  wait(100ms)
  tab.finger_up()

  expect verdict(tab) == "Spotted! +471"
}

test "a call earns what it was worth at the press, and not at the lift" {
  set_time_limit(120s)
  tab = begin_on_phone(390, 800, frame_rate: 10)
  tab.tap("Shelf C")
  run_to(tab, 4000)
  press(tab, "D")
  run_to(tab, 4200)
  tab.finger_up()

  expect verdict(tab) == "Spotted! +550"
}

test "a finger, the mouse's main button, Enter and Space each work a key once" {
  set_time_limit(120s)
  tab = begin_on_phone(390, 800, frame_rate: 10)
  press(tab, "C")
  expect prompt(tab) == "Which will C meet?"
  wait(300ms)
  tab.finger_up()
  expect prompt(tab) == "Which will C meet?"
  tab.click("Shelf C")
  expect prompt(tab) == "Which two will meet?"
  tab.right_click("Shelf C")
  expect prompt(tab) == "Which two will meet?"
  run_to(tab, 2000)
  tab.press_in("Shelf C", "enter")
  tab.press_in("Shelf D", "space")

  expect verdict(tab) == "Spotted! +775"
}
