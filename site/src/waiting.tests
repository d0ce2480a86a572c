// A call waits for a moment before it stands. In scene 1 of shift 7, the answer is C and D.
import test_tabs { BrowserTab, css, wait }
import ./player { FakeSpeaker, begin, text_of, time_drawn, wait_for_replay }
import ./rules/plan { scene_of }
import ./sound { Speaker }

with test_tabs, Speaker = FakeSpeaker {}

const first_scene = scene_of(7, 0)

// Lets the first scene run on to this time, in milliseconds, which has to be a frame's.
fn run_to(tab: BrowserTab, time: Int) {
  wait(Duration.from_ms(time - time_drawn(tab, first_scene)))
  expect time_drawn(tab, first_scene) == time
}

fn tap_at(tab: BrowserTab, time: Int, letter: Str) {
  run_to(tab, time)
  tab.click("Shelf {letter}")
}

// The letters of the shelves that are ringed. The keypad has to agree.
fn ringed(tab: BrowserTab) -> Text {
  var letters = ""
  for index, letter in ["A", "B", "C", "D"] {
    if tab.count(css(".paint-{index} .ring")) == 1 { letters.add(letter) }
  }

  expect tab.texts(css(".keypad [aria-pressed=true]")).join("") == letters
  letters
}

fn is_braking(tab: BrowserTab) -> Bool { tab.count(css(".braking")) == 1 }
fn score(tab: BrowserTab) -> Text { text_of(tab, ".score b") }

test "a call waits 0.75 s while the shelves run on, and earns what it was worth at its tap" {
  tab = begin(7, frame_rate: 20)
  tap_at(tab, 3000, "C")
  tap_at(tab, 4000, "D")
  run_to(tab, 4700)
  expect text_of(tab, "h2") == "Calling C and D" and ringed(tab) == "CD"
  expect score(tab) == "0" and not is_braking(tab)
  expect text_of(tab, ".countdown b") == "550 | 3.3 s"

  run_to(tab, 4750)
  expect text_of(tab, "h2") == "You called C and D" and ringed(tab) == "CD"
  expect score(tab) == "550" and is_braking(tab)
  expect text_of(tab, ".countdown b") == "550 | 4.0 s"
  wait_for_replay(tab)

  expect text_of(tab, ".verdict *") == "Spotted! +550 | You called C and D with 4.0 s to spare."
}

test "a call in the last moments stands when the safety brakes come on, and still counts" {
  tab = begin(7, frame_rate: 20)
  tap_at(tab, 7000, "C")
  tap_at(tab, 7500, "D")
  run_to(tab, 7950)
  expect text_of(tab, "h2") == "Calling C and D" and score(tab) == "0"

  run_to(tab, 8000)
  tab.press("a")
  expect text_of(tab, "h2") == "You called C and D" and score(tab) == "156" and is_braking(tab)
  wait(750ms)
  expect time_drawn(tab, first_scene) == 8398
  wait_for_replay(tab)

  expect text_of(tab, ".verdict *") == "Spotted! +156 | You called C and D with 0.5 s to spare."
}

test "a hidden tab pauses a call's wait" {
  tab = begin(7, frame_rate: 20)
  tap_at(tab, 1000, "C")
  tap_at(tab, 1000, "D")
  tab.hide()
  wait(1m)
  tab.show()
  run_to(tab, 1700)

  expect text_of(tab, "h2") == "Calling C and D"
}
