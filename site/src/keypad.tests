// A key counts once, as it's pressed. In scene 1 of shift 7, the answer is C and D.
import random
import test_tabs { BrowserTab, becomes_true, css, wait }
import ./helpers/player { begin_on_phone, move_on, name, run_to, wait_for_shelves }
import ./helpers/reading { numbers, ringed, text_of }
import ./helpers/speaker { FakeSpeaker }
import ./rules/plan { scene_of }
import ./rules/round { Round }
import ./sound { Speaker }

with test_tabs, Speaker = FakeSpeaker {}

fn press(tab: BrowserTab, letter: Str, finger: Int = 1) {
  tab.finger_down("Shelf {letter}", 15.0, 15.0, finger: finger)
}

fn prompt(tab: BrowserTab) -> Text { text_of(tab, "h2") }

fn verdict(tab: BrowserTab) -> Text {
  tab.set_frame_rate(4)
  expect becomes_true(11s, () => tab.count(css(".replay")) == 1)
  text_of(tab, ".verdict h2")
}

test "two thumbs that overlap both count" {
  set_time_limit(120s)
  tab = begin_on_phone(390, 800, frame_rate: 100)
  run_to(tab, 2000)
  press(tab, "C")
  run_to(tab, 2070)
  press(tab, "D", finger: 2)
  run_to(tab, 2090)
  tab.finger_up()
  tab.finger_up(finger: 2)

  expect prompt(tab) == "Calling C and D"
  expect verdict(tab) == "Spotted! +767"
}

test "a fix that's pressed in time counts, though it's lifted too late" {
  set_time_limit(120s)
  tab = begin_on_phone(390, 800, frame_rate: 10)
  tab.tap("Shelf C")
  run_to(tab, 4000)
  tab.tap("Shelf A")
  run_to(tab, 4700)
  press(tab, "D")
  wait(100ms)
  tab.finger_up()

  expect verdict(tab) == "Spotted! +471"
}

test "a call earns what it was worth at the press, and not at the lift" {
  set_time_limit(120s)
  tab = begin_on_phone(390, 800, frame_rate: 10)
  tab.tap("Shelf C")
  run_to(tab, 4000)
  press(tab, "D")
  run_to(tab, 4200)
  tab.finger_up()

  expect verdict(tab) == "Spotted! +550"
}

test "a finger, the mouse's main button, Enter and Space each work a key once" {
  set_time_limit(120s)
  tab = begin_on_phone(390, 800, frame_rate: 10)
  press(tab, "C")
  expect prompt(tab) == "Which will C meet?"
  wait(300ms)
  tab.finger_up()
  expect prompt(tab) == "Which will C meet?"
  tab.click("Shelf C")
  expect prompt(tab) == "Which two will meet?"
  tab.right_click("Shelf C")
  expect prompt(tab) == "Which two will meet?"
  run_to(tab, 2000)
  tab.press_in("Shelf C", "enter")
  tab.press_in("Shelf D", "space")

  expect verdict(tab) == "Spotted! +775"
}

test "Enter works a key once, however long it's held" {
  tab = begin_on_phone(390, 800)
  tab.focus("Shelf C")
  tab.key_down("enter")
  tab.key_repeat("enter")
  tab.key_up("enter")

  expect prompt(tab) == "Which will C meet?"
}

test "a thumb that slides off its key doesn't cost the other thumb its press" {
  tab = begin_on_phone(375, 667)
  press(tab, "C")
  tab.finger_move("Shelf C", 15.0, -40.0)
  press(tab, "D", finger: 2)

  expect prompt(tab) == "Calling C and D"
}

test "a key that's pressed before the shelves appear doesn't count when it's lifted" {
  tab = begin_on_phone(390, 800)
  move_on(tab)
  tab.finger_down(css(".keypad"), 15.0, 15.0)
  wait_for_shelves(tab)
  tab.finger_up()

  expect prompt(tab) == "Which two will meet?"
}

test "a screen reader's click counts after touches that had no clicks of their own" {
  tab = begin_on_phone(390, 800)
  press(tab, "C")
  press(tab, "A", finger: 2)
  tab.finger_up()
  tab.finger_up(finger: 2)
  wait(500ms)
  tab.fire_event("Shelf D", "click")

  expect prompt(tab) == "Calling C and D"
}

type Surface = keys | shelves

// The ways to press that can be held down while others are used.
type Holder = finger(Int) | mouse | space_bar

const holders: List<Holder> = [:finger(1), :finger(2), :finger(3), :mouse, :space_bar]

fn hold(tab: BrowserTab, holder: Holder, surface: Surface, index: Size) {
  key = "Shelf {name(index)}"
  letter = ".letter:nth-of-type({index + 1})"
  (target, x, y) = match surface {
    :keys => (key, 15.0, 15.0)
    :shelves => (css(".picture"), numbers(tab, letter, "x")[0], numbers(tab, letter, "y")[0])
  }

  match holder {
    :finger(finger) => tab.finger_down(target, x, y, finger: finger)
    :mouse => {
      tab.point_at(target, x, y)
      tab.pointer_down()
    }
    :space_bar => {
      tab.focus(key)
      tab.key_down("space")
      tab.key_repeat("space")
    }
  }
}

fn lift(tab: BrowserTab, holder: Holder) {
  match holder {
    :finger(finger) => tab.finger_up(finger: finger)
    :mouse => tab.pointer_up()
    :space_bar => tab.key_up("space")
  }
}

test "however presses overlap, each is one tap at its own moment, on the keys as on the shelves" {
  set_time_limit(180s)
  surface = each(Surface.keys, Surface.shelves)
  var rng = random.new(each(0..2)), round = Round(scene_of(7, 0)), held = List<Holder>()
  tab = begin_on_phone(390, 800)

  while round.ending is none {
    (holder, index) = (holders[rng.below(holders.size)], rng.below(4))
    if rng.below(4) == 0 {
      wait(250ms)
      round.advance(250)
    } else if held.find(holder) is some(place) {
      lift(tab, held.remove(place))
    } else if rng.below(5) == 0 {
      tab.press_in("Shelf {name(index)}", "enter")
      round.tap(index)
    } else if rng.below(8) == 0 {
      // A screen reader may send a click and nothing else. It takes a moment to get to the key.
      wait(500ms)
      round.advance(500)
      if round.ending is none { tab.fire_event("Shelf {name(index)}", "click") }
      round.tap(index)
    } else {
      hold(tab, holder, surface, index)
      held.push(holder)
      round.tap(index)
    }

    expect ringed(tab) == [0, 1, 2, 3].filter(it => round.is_chosen(it)).map(name).join("")
  }

  expect text_of(tab, ".score b") == round.points().with_commas()
}
