// When a scene begins, how fast it runs, and when it pauses or ends.
import test_tabs { css, open_tab, wait }
import ./helpers/player { begin, name, scene_clock, the_collision, wait_for_shelves }
import ./helpers/reading { text_of }

with test_tabs

test "nothing can be chosen before the shelves appear" {
  tab = open_tab("/?shift=7")
  tab.click(css("button.primary"))
  expect text_of(tab, ".announcement span") == "4 shelves, one collision course"
  expect tab.is_disabled("Shelf A") and tab.count(css(".shelf")) == 0
  tab.press("a")
  wait_for_shelves(tab)

  expect text_of(tab, "h2") == "Which two will meet?"
}

// Even these frames are whole milliseconds apart, so device.tests tries the fractions.
test "the shelves' speed, the points and the deadline are the same on any screen" {
  set_time_limit(180s)
  rate = each(60, 144)
  tab = begin(7, frame_rate: rate)
  (start, frame) = (scene_clock(tab), 1000 / rate + 2)
  expect start <= 100

  wait(Duration.from_ms(6000 - start))
  now = scene_clock(tab)
  expect (now - 6000).abs() <= frame
  expect text_of(tab, ".countdown b") == "{100 + 900 * (8000 - now) / 8000} | 2.0 s"

  wait(Duration.from_ms(2000 - frame))
  expect text_of(tab, "h2") == "Which two will meet?"
  wait(Duration.from_ms(2 * frame))
  expect text_of(tab, "h2") == "The safety brakes are on"
}

test "the brakes take over at the deadline, and a late tap doesn't count" {
  tab = begin(7)
  pair = the_collision(tab)
  tab.click("Shelf {name(pair.0)}")
  wait(6200ms)
  tab.click(css(".shelf.paint-{pair.1}"))

  expect text_of(tab, "h2") == "The safety brakes are on"
  expect text_of(tab, ".countdown b") == "0 | 0.0 s" and text_of(tab, ".score b") == "0"
}

test "a scene waits for a player who has gone to another tab" {
  tab = begin(7)
  wait(1s)
  tab.hide()
  wait(1m)
  tab.show()
  wait(500ms)

  expect text_of(tab, "h2") == "Which two will meet?"
  expect 1400 <= scene_clock(tab) <= 1750
}
