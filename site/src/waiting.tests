// A call waits for a moment before it stands. In scene 1 of shift 7, the answer is C and D.
import test_tabs { BrowserTab, css, wait }
import ./helpers/player {
  begin, begin_on_phone, choose, move_on, name, run_to, scene_clock, skip_to_last_scene,
  spot_the_rest, wait_for_replay,
}
import ./helpers/reading { ringed, text_of }
import ./helpers/speaker { FakeSpeaker }
import ./helpers/stored { stored_history }
import ./sound { Speaker }

with test_tabs, Speaker = FakeSpeaker {}

fn tap_at(tab: BrowserTab, time: Int, letter: Str) {
  run_to(tab, time)
  tab.click("Shelf {letter}")
}

fn is_braking(tab: BrowserTab) -> Bool { tab.count(css(".braking")) == 1 }
fn score(tab: BrowserTab) -> Text { text_of(tab, ".score b") }

test "a call waits 0.75 s while the shelves run on, and earns what it was worth at its tap" {
  tab = begin(7, frame_rate: 20)
  tap_at(tab, 3000, "C")
  tap_at(tab, 4000, "D")
  run_to(tab, 4700)
  expect text_of(tab, "h2") == "Calling C and D" and ringed(tab) == "CD"
  expect score(tab) == "0" and not is_braking(tab)
  expect text_of(tab, ".countdown b") == "550 | 3.3 s"

  run_to(tab, 4750)
  expect text_of(tab, "h2") == "You called C and D" and ringed(tab) == "CD"
  expect score(tab) == "550" and is_braking(tab)
  expect text_of(tab, ".countdown b") == "550 | 4.0 s"
  wait_for_replay(tab)

  expect text_of(tab, ".verdict *") == "Spotted! +550 | You called C and D with 4.0 s to spare."
}

test "a call in the last moments stands when the safety brakes come on, and still counts" {
  tab = begin(7, frame_rate: 20)
  tap_at(tab, 7000, "C")
  tap_at(tab, 7500, "D")
  run_to(tab, 7950)
  expect text_of(tab, "h2") == "Calling C and D" and score(tab) == "0"

  run_to(tab, 8000)
  tab.press("a")
  expect text_of(tab, "h2") == "You called C and D" and score(tab) == "156" and is_braking(tab)
  wait(750ms)
  expect scene_clock(tab) == 8398
  wait_for_replay(tab)

  expect text_of(tab, ".verdict *") == "Spotted! +156 | You called C and D with 0.5 s to spare."
}

test "a hidden tab pauses a call's wait" {
  tab = begin(7, frame_rate: 20)
  tap_at(tab, 1000, "C")
  tap_at(tab, 1000, "D")
  tab.hide()
  wait(1m)
  tab.show()
  run_to(tab, 1700)

  expect text_of(tab, "h2") == "Calling C and D"
}

test "a third shelf takes the newer one's place, and the slip leaves no trace" {
  set_time_limit(180s)
  tab = begin(7, frame_rate: 20)
  tap_at(tab, 3000, "C")
  tap_at(tab, 4000, "A")
  expect text_of(tab, "h2") == "Calling A and C" and ringed(tab) == "AC"
  tap_at(tab, 4400, "D")
  expect text_of(tab, "h2") == "Calling C and D" and ringed(tab) == "CD"
  run_to(tab, 5100)
  expect score(tab) == "0" and tab.stored_keys(:local).is_empty()
  run_to(tab, 5150)
  expect score(tab) == "505"
  tab.set_frame_rate(4)
  spot_the_rest(tab, 7, 4s)
  move_on(tab)

  expect text_of(tab, "h2") == "4,905 points"
  expect text_of(tab, ".figures dd") == "9 of 9 | 4.0 s | 4,905"
  expect tab.texts(css(".details")) == List.filled(6, "all spotted")
  expect tab.texts(css("td:nth-child(7)")) == ["4.4 s"] + List<Text>.filled(8, "4.0 s")
  history = stored_history(tab) else panic("no history was saved")
  expect history.contains("spotted") and not history.contains("false_alarm")
}

test "a tap on one of the two lets it go, and leaves the other held" {
  tab = begin(7, frame_rate: 20)
  tap_at(tab, 1000, "A")
  tap_at(tab, 2000, "C")
  tap_at(tab, 2500, "A")
  expect text_of(tab, "h2") == "Which will C meet?" and ringed(tab) == "C"
  expect text_of(tab, ".countdown b") == "718 | 5.5 s"
  run_to(tab, 5900)
  expect text_of(tab, "h2") == "Which will C meet?"
  tap_at(tab, 6000, "D")
  wait_for_replay(tab)

  expect text_of(tab, ".verdict h2") == "Spotted! +325"
}

test "Escape lets both go, and the scene then counts as one with no call" {
  set_time_limit(180s)
  tab = begin(7, frame_rate: 20)
  tap_at(tab, 1000, "C")
  tap_at(tab, 2000, "D")
  run_to(tab, 2500)
  tab.press("escape")
  expect text_of(tab, "h2") == "Which two will meet?" and ringed(tab) == ""
  wait_for_replay(tab)
  expect text_of(tab, ".verdict h2") == "The brakes got there first"
  expect tab.count(css(".findings li")) > 0 and tab.count(css(".yours")) == 0
  tab.set_frame_rate(4)
  spot_the_rest(tab, 7, 4s)
  move_on(tab)

  expect text_of(tab, "h2") == "4,400 points"
  expect text_of(tab, ".angles .details") == "all spotted | 1 missed | all spotted"
  history = stored_history(tab) else panic("no history was saved")
  expect history.contains("missed") and not history.contains("false_alarm")
}

// All that shows in each frame of the wait, with C's partner left unnamed, and the notes heard.
fn while_calling(partner: Str) -> (List<Text>, List<F64>) {
  tab = begin(7, frame_rate: 20)
  notes_before = Speaker.start_tone.calls.size
  tap_at(tab, 3000, "C")
  tap_at(tab, 4000, partner)
  pair = [partner, "C"].sorted()
  var frames = List<Text>()
  for time in 4000..4750 by 50 {
    run_to(tab, time)
    expect ringed(tab) == pair.join("") and not is_braking(tab)
    expect tab.count(css(".spotted, .missed")) == 0
    shown = tab.screen().replace("Calling {pair.join(" and ")}", "Calling")
    frames.push(shown.replace("Shelf {partner}, on", "Shelf {partner}"))
  }

  tab.close()
  (frames, Speaker.start_tone.calls[notes_before..].map(tone => tone.args.hertz))
}

test "until it stands, a wrong call looks and sounds like the right one" {
  right = while_calling("D")

  expect while_calling("A") == right and right.1 == [587.0, 587.0]
}

test "a tap at exactly 0.75 s is too late to change a call" {
  tab = begin(7, frame_rate: 20)
  tap_at(tab, 3000, "C")
  tap_at(tab, 4000, "A")
  run_to(tab, 4750)
  (before, notes) = (tab.screen(), Speaker.start_tone.calls.size)
  tab.click(css(".shelf.paint-3"))
  for key in ["d", "a", "escape"] { tab.press(key) }
  expect tab.screen() == before and Speaker.start_tone.calls.size == notes
  expect tab.is_disabled("Shelf D") and ringed(tab) == "AC"
  wait_for_replay(tab)

  expect text_of(tab, ".verdict h2") == "Not those two"
  expect text_of(tab, ".names:has(.yours)") == "A and C your call"
}

type Input = letters | keypad | touch

test "letters, the keypad and a finger all change a call alike" {
  set_time_limit(120s)
  input = each(Input.letters, Input.keypad, Input.touch)
  tab = begin_on_phone(390, 800)

  taps = [(500, 2, "C"), (1000, 0, "AC"), (1500, 1, "BC"), (2000, 0, "AC"), (2500, 3, "CD")]
  for (time, index, chosen) in taps {
    run_to(tab, time)
    match input {
      :letters => tab.press(name(index).lower_ascii())
      :keypad => tab.tap("Shelf {name(index)}")
      :touch => tab.tap(css(".shelf.paint-{index}"))
    }

    expect ringed(tab) == chosen
  }

  run_to(tab, 3000)
  expect score(tab) == "0"
  run_to(tab, 3250)
  expect score(tab) == "718"
}

test "a shift isn't remembered for a call that never stood" {
  tab = begin(7)
  choose(tab, (2, 3))
  wait(700ms)
  tab.reload()

  expect tab.browser_messages().is_empty() and tab.is_visible("Start shift 7")
}

test "while a shift's last call waits, nothing is saved, so the browser asks before leaving" {
  set_time_limit(180s)
  tab = begin(7, frame_rate: 4)
  skip_to_last_scene(tab)
  choose(tab, (2, 5))
  wait(500ms)
  expect text_of(tab, "h2") == "Calling C and F"
  expect stored_history(tab) is none
  tab.reload()

  expect tab.browser_messages() == ["Leave site?"]
}

test "the hint says that a call can be changed" {
  expect text_of(begin(7), ".hint").ends_with("You have a moment to change a call.")
}
