// The countdown's bar warns by its color, so this looks at the pixels that Chromium paints.
// test/countdown_pixels.sh runs it.
import test_tabs { BrowserTab, browser_only, css, wait }
import ../helpers/player { begin, choose, run_to }
import ../helpers/reading { text_of }
import ../helpers/screenshots { Screenshots }

with test_tabs, Screenshots = process("../host/screenshots.py")

const yellow: List<u8> = [255, 197, 49]
const red: List<u8> = [255, 107, 107]

fn bar_color(tab: BrowserTab) -> List<u8> {
  bar = tab.bounding_box(css(".fuse span"))
  (x, y) = (bar.x + bar.width / 2.0, bar.y + bar.height / 2.0)
  tab.screenshot("countdown")
  picture = Screenshots.read("countdown")
  at = 3 * (y.to_int_clamped() * picture.width + x.to_int_clamped())
  picture.rgb[at..at + 3].list()
}

test "the bar is red while it shows under 2.5 s, and goes back with the time when a call stands" {
  browser_only()
  set_time_limit(120s)
  tab = begin(7)
  run_to(tab, 5500)
  expect bar_color(tab) == yellow
  run_to(tab, 5600)
  expect bar_color(tab) == red
  tab.close()

  again = begin(7)
  run_to(again, 5000)
  choose(again, (2, 3))
  run_to(again, 5700)
  expect bar_color(again) == red
    and text_of(again, ".worth, .left") == "Worth 437 | Brakes in 2.3 s"
  wait(100ms)

  expect text_of(again, "h2") == "You called C and D"
  expect bar_color(again) == yellow and text_of(again, ".left") == "Brakes in 3.0 s"
}
