import test_tabs { open_tab, wait }
import ./helpers/player { begin, call, choose, move_on, wait_for_replay, wait_for_shelves }
import ./helpers/reading { text_of }
import ./helpers/speaker { FakeSpeaker }

with test_tabs, Speaker = FakeSpeaker {}

// The tones that these steps start, as each one's pitch and its delay in milliseconds.
fn heard(steps: fn()) -> List<(F64, Int)> {
  before = Speaker.start_tone.calls.size
  steps()
  Speaker.start_tone.calls[before..].map(tone => (tone.args.hertz, Int(tone.args.delay.ms())))
}

const rising_four = [(587.0, 0), (740.0, 90), (880.0, 180), (1175.0, 270)]
const falling_two = [(294.0, 0), (208.0, 90)]
const alarm = [(440.0, 0), (311.0, 90), (440.0, 180), (311.0, 270)]

test "a right call rises, a wrong one falls, and with the sound off no tone starts" {
  tab = begin(7)
  tab.click("Shelf C")
  expect heard(() => tab.click("Shelf D")) == [(587.0, 0)]
  expect heard(() => wait(700ms)).is_empty() and heard(() => wait(100ms)) == rising_four
  expect heard(() => move_on(tab)).is_empty()

  wait_for_shelves(tab)
  tab.click("Shelf A")
  expect heard(() => tab.click("Shelf B")) == [(587.0, 0)]
  expect heard(() => wait(700ms)).is_empty() and heard(() => wait(100ms)) == falling_two
  move_on(tab)

  wait_for_shelves(tab)
  tab.click("Sound")
  expect heard(() => tab.click("Shelf A")).is_empty() and text_of(tab, "h2") == "Which will A meet?"
  expect heard(() => wait(8200ms)).is_empty() and text_of(tab, "h2") == "The safety brakes are on"
}

test "holding a shelf, letting it go and the brakes each have their own sound" {
  tab = begin(7)

  expect Speaker.wake.calls.size == 1
  expect heard(() => tab.click("Shelf A")) == [(587.0, 0)]
  expect heard(() => tab.click("Shelf A")) == [(392.0, 0)]
  expect heard(() => wait(10s)) == alarm
}

test "while a call waits, each tap sounds one note, and Escape none" {
  tab = begin(7)
  choose(tab, (2, 0))
  expect heard(() => tab.click("Shelf B")) == [(587.0, 0)]
  expect heard(() => tab.click("Shelf B")) == [(392.0, 0)]
  expect heard(() => tab.press("d")) == [(587.0, 0)]
  expect heard(() => tab.press("j")).is_empty()
  expect heard(() => tab.press("c")) == [(392.0, 0)]
  expect heard(() => tab.press("c")) == [(587.0, 0)]
  expect heard(() => tab.press("escape")).is_empty()
  expect heard(() => wait(10s)) == alarm
}

test "no call makes a sound until the sound is turned on again" {
  tab = begin(7)
  tab.click("Sound")
  for pair in [(2, 3), (0, 1)] {
    choose(tab, (0, 0))
    call(tab, pair)
    move_on(tab)
    wait_for_shelves(tab)
  }

  expect Speaker.start_tone.calls.is_empty()
  tab.click("Sound")
  expect heard(() => tab.click("Shelf A")) == [(587.0, 0)]
}

test "turning the sound off in another tab silences a scene that's running" {
  tab = begin(7)
  open_tab("/").click("Sound")
  expect tab.attribute("Sound", "aria-pressed") == "false"
  call(tab, (2, 3))
  wait_for_replay(tab)

  expect text_of(tab, ".verdict h2").starts_with("Spotted!") and Speaker.start_tone.calls.is_empty()
}

test "the sound stays off once it's been turned off" {
  tab = open_tab("/")
  expect tab.attribute("Sound", "aria-pressed") == "true"
  tab.click("Sound")
  tab.reload()

  expect tab.attribute("Sound", "aria-pressed") == "false"
}
