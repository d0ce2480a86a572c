import test_tabs { BrowserTab, css, open_blank_tab, open_tab, wait }
import ./helpers/player {
  begin, call, move_on, name, scene_clock, skip_to_last_scene, the_collision, wait_for_replay,
  wait_for_shelves,
}
import ./helpers/reading { centers, numbers, text_of, time_drawn }
import ./rules/approach { corners }
import ./rules/plan { scene_of }
import ./rules/point { Point }
import ./rules/shift { Shift }

with test_tabs

test "the one pair that's seen to be on a collision course is the one that scores" {
  tab = begin(7)
  pair = the_collision(tab)
  expect text_of(tab, ".countdown b") == "775 | 6.0 s"
  call(tab, pair)

  expect text_of(tab, "h2") == "You called {name(pair.0)} and {name(pair.1)}"
  expect text_of(tab, ".score b") == "775" and tab.count(css(".lamps .spotted")) == 1
}

test "shelves keep their speed and direction until the deadline, even while one is held" {
  tab = begin(7)
  wait(500ms)
  first = centers(tab)
  wait(1s)
  second = centers(tab)
  tab.click("Shelf B")
  for seconds in 2..=7 {
    wait(1s)
    for i, center in centers(tab) {
      expect (second[i] - first[i]).length() > 45.0
      expect (center - first[i].toward(second[i], F64(seconds))).length() < 0.2
    }
  }
}

// Even these frames are whole milliseconds apart, so device.tests tries the fractions.
test "the shelves' speed, the points and the deadline are the same on any screen" {
  set_time_limit(180s)
  rate = each(60, 144)
  tab = begin(7, frame_rate: rate)
  (start, frame) = (scene_clock(tab), 1000 / rate + 2)
  expect start <= 100

  wait(Duration.from_ms(6000 - start))
  now = scene_clock(tab)
  expect (now - 6000).abs() <= frame
  expect text_of(tab, ".countdown b") == "{100 + 900 * (8000 - now) / 8000} | 2.0 s"

  wait(Duration.from_ms(2000 - frame))
  expect text_of(tab, "h2") == "Which two will meet?"
  wait(Duration.from_ms(2 * frame))
  expect text_of(tab, "h2") == "The safety brakes are on"
}

test "each shelf is drawn with the outline that was checked" {
  tab = begin(7)
  wait(9s - 300ms)
  for index, shelf in scene_of(7, 0).shelves {
    matrix = numbers(tab, ".shelf.paint-{index}", "transform")
    [x, y, width, height] = ["x", "y", "width", "height"].map(
      side => numbers(tab, ".shelf.paint-{index} .outline", side)[0]
    ) else panic("four sides")
    for i, (u, v) in [(x + width, y), (x + width, y + height), (x, y + height), (x, y)] {
      drawn = Point {
        x: matrix[0] * u + matrix[2] * v + matrix[4],
        y: matrix[1] * u + matrix[3] * v + matrix[5],
      }

      expect (drawn - corners(shelf, 8394)[i] * 100.0).length() < 1.0
    }
  }
}

test "each shelf's wheel tracks trail it by as far as it's seen to go in a second and a half" {
  tab = begin(7)
  before = centers(tab)
  wait(1500ms)
  for index, center in centers(tab) {
    traveled = (center - before[index]).length()
    wake = "g:nth-of-type({index + 1}) > .wake"
    tail = numbers(tab, ".shelf.paint-{index} .outline", "x")[0]
    expect numbers(tab, "g:nth-of-type({index + 1}):has(> .wake)", "transform")
      == numbers(tab, ".shelf.paint-{index}", "transform")
    expect tab.count(css("{wake} rect")) == 2
    for side in ["first", "last"] {
      [x, length] = ["x", "width"].map(it => numbers(tab, "{wake} rect:{side}-of-type", it)[0])
        else panic("two numbers")
      expect length.is_near(traveled, 0.05) and (x + length).is_near(tail, 0.001)
    }
  }
}

test "each letter rides on its own shelf" {
  tab = begin(7)
  wait(3s)
  for index, center in centers(tab) {
    at = ["x", "y"].map(
      axis => tab.attribute(css(".letter", text: name(index)), axis)?.to_float() else 0.0
    )
    expect (Point { x: at[0] - 20.0, y: at[1] - 20.0 } * 2.0 - center).length() < 0.2
  }
}

test "a shelf can be held and let go by a tap, its button or its letter" {
  tab = begin(7)
  tab.click(css(".shelf.paint-2"))
  expect text_of(tab, "h2") == "Which will C meet?" and tab.count(css(".paint-2 .ring")) == 1
  expect text_of(tab, ".keypad [aria-pressed=true]") == "C"
  tab.click("Shelf C")
  expect text_of(tab, "h2") == "Which two will meet?" and tab.count(css(".ring")) == 0
  tab.key_down("d")
  tab.key_repeat("d")
  tab.key_up("d")
  expect text_of(tab, "h2") == "Which will D meet?"
  tab.press("escape")
  expect text_of(tab, "h2") == "Which two will meet?"
}

test "a letter can be typed as the capital that's on its shelf" {
  tab = begin(7)
  tab.press("shift+c")

  expect text_of(tab, "h2") == "Which will C meet?"
}

test "every letter names its shelf in either case, unless it's part of a browser's shortcut" {
  index = each(0..10)
  key = each(name(index), name(index).lower_ascii())
  (shift, ctrl, alt, meta) =
    (each(false, true), each(false, true), each(false, true), each(false, true))
  var listener = shortcuts.Listener()

  // Caps Lock gives a capital without Shift, and on some systems a small letter with it.
  heard = key_meant(edit listener, KeyEvent { key, shift, ctrl, alt, meta })
  expect heard == if ctrl or alt or meta { none } else { Key.shelf(index) }
}

// A test tab has only a US keyboard, so these make the browser's events by hand.
fn shelf_for(event: KeyEvent) -> Size? {
  var listener = shortcuts.Listener()
  if key_meant(edit listener, event) is some(:shelf(index)) { index } else { none }
}

test "a Russian key means the letter in its place, and a French one the letter that it types" {
  var shift = Shift(7)
  for (key, code) in [("с", "KeyC"), ("в", "KeyD")] {
    if shelf_for(KeyEvent { key, code }) is some(index) { shift.series.tap(index) }
  }

  shift.series.advance(750)
  expect shift.series.round.verdict() == :spotted
  expect shelf_for(KeyEvent { key: "Ф", code: "KeyA", shift: true }) == 0
  expect shelf_for(KeyEvent { key: "a", code: "KeyQ" }) == 0
  expect shelf_for(KeyEvent { key: "q", code: "KeyA" }) is none
}

const places = "QWERTYUIOPASDFGHJKLZXCVBNM"

// What each layout types in those places, and the letter that each key should then mean.
const layouts = [
  ("й ц у к е н г ш щ з ф ы в а п р о л д я ч с м и т ь", places),
  ("Й Ц У К Е Н Г Ш Щ З Ф Ы В А П Р О Л Д Я Ч С М И Т Ь", places),
  ("; ς ε ρ τ υ θ ι ο π α σ δ φ γ η ξ κ λ ζ χ ψ ω β ν μ", "-WERTYUIOPASDFGHJKLZXCVBNM"),
  ("ض ص ث ق ف غ ع ه خ ح ش س ي ب ل ا ت ن م ئ ء ؤ ر لا ى ة", places),
  ("f g ğ ı o d r n h p u i e a ü t k m l j ö v c ç z s", "FGERODRNHPUIEAGTKMLJXVCBZS"),
  ("a z e r t y u i o p q s d f g h j k l w x c v b n ,", "AZERTYUIOPQSDFGHJKLWXCVBN-"),
  ("' , . p y f g c r l a o e u i d h t n ; q j k x b m", "---PYFGCRLAOEUIDHTN-QJKXBM"),
]

test "on any layout, each key means its letter, unless it's part of a browser's shortcut" {
  (typed, meant) = layouts[each(0..layouts.size)]
  (shift, ctrl, alt, meta) =
    (each(false, true), each(false, true), each(false, true), each(false, true))

  for i, key in typed.split(' ').list() {
    heard = shelf_for(KeyEvent { key, code: "Key{Char(places[i])}", shift, ctrl, alt, meta })
    expect heard == if ctrl or alt or meta { none } else { "ABCDEFGHIJ".find(meant[i]) }
  }
}

test "a key that types nothing, or is in no letter's place, means no shelf" {
  for (key, code) in [("Dead", "KeyA"), ("Process", "KeyB"), ("é", "Digit2"), ("ф", "")] {
    expect shelf_for(KeyEvent { key, code }) is none
  }
}

test "a press on a shelf's corner takes that shelf, even within reach of another" {
  set_time_limit(180s)
  tab = begin(12, frame_rate: 4)

  // This moves the test to Chromium, which knows what's on top.
  expect tab.bounding_box(css(".picture")).width > 800.0
  skip_to_last_scene(tab)
  wait(4750ms)

  // D is now brushing past I, which is drawn later and whose center is within reach.
  scene = scene_of(12, 8)
  corner = corners(scene.shelves[3], time_drawn(tab, scene))[1] * 100.0
  spot = centers(tab)[3].toward(corner, 0.9)
  expect (spot - centers(tab)[8]).length() < 110.0
  tab.point_at(css(".picture"), 20.0 + spot.x / 2.0, 20.0 + spot.y / 2.0)
  tab.pointer_down()

  expect text_of(tab, "h2") == "Which will D meet?"
}

test "a press that just misses a shelf's corner takes that shelf, and not one that's further off" {
  set_time_limit(180s)
  tab = begin(12, frame_rate: 4)
  skip_to_last_scene(tab)
  wait(4750ms)

  // This is 3 cm off D's corner, and over 40 cm from any part of I.
  scene = scene_of(12, 8)
  corner = corners(scene.shelves[3], time_drawn(tab, scene))[1] * 100.0
  spot = centers(tab)[3].toward(corner, 1.04)
  tab.point_at(css(".picture"), 20.0 + spot.x / 2.0, 20.0 + spot.y / 2.0)
  tab.pointer_down()

  expect text_of(tab, "h2") == "Which will D meet?"
}

test "other keys and the right button choose nothing" {
  tab = begin(7)
  for key in ["e", "ctrl+a", "1"] { tab.press(key) }
  tab.right_click(css(".shelf.paint-0"))

  expect text_of(tab, "h2") == "Which two will meet?"
}

test "nothing can be chosen before the shelves appear" {
  tab = open_tab("/?shift=7")
  tab.click(css("button.primary"))
  expect text_of(tab, ".announcement span") == "4 shelves, one collision course"
  expect tab.is_disabled("Shelf A") and tab.count(css(".shelf")) == 0
  tab.press("a")
  wait_for_shelves(tab)

  expect text_of(tab, "h2") == "Which two will meet?"
}

test "the brakes take over at the deadline, and a late tap doesn't count" {
  tab = begin(7)
  pair = the_collision(tab)
  tab.click("Shelf {name(pair.0)}")
  wait(6200ms)
  tab.click(css(".shelf.paint-{pair.1}"))

  expect text_of(tab, "h2") == "The safety brakes are on"
  expect text_of(tab, ".countdown b") == "0 | 0.0 s" and text_of(tab, ".score b") == "0"
}

test "a scene waits for a player who has gone to another tab" {
  tab = begin(7)
  wait(1s)
  tab.hide()
  wait(1m)
  tab.show()
  wait(500ms)

  expect text_of(tab, "h2") == "Which two will meet?"
  expect 1400 <= scene_clock(tab) <= 1750
}

test "a reload doesn't throw away a half-played shift without asking" {
  tab = begin(7)
  call(tab, (2, 3))
  move_on(tab)
  tab.reload()

  expect tab.browser_messages() == ["Leave site?"]
}

// The stages of a shift in order, and whether there's a result that hasn't been saved.
table Stage    | has_unsaved: Bool {
  first_scene  | false
  first_call   | true
  first_replay | true
  last_scene   | true
  last_call    | false
  summary      | false
  new_shift    | false
}

fn go_to(tab: BrowserTab, next: Stage) {
  match next {
    :first_scene => wait(1s)
    :first_call | :last_call => call(tab, (0, 1))
    :first_replay => wait_for_replay(tab)
    :last_scene => for scene in 2..=9 {
      move_on(tab)
      wait_for_shelves(tab)
      if scene < 9 { call(tab, (0, 1)) }
    }
    :summary => move_on(tab)
    :new_shift => tab.click("New shift")
  }
}

test "the browser asks before the page is left just when a result would be lost" {
  set_time_limit(300s)
  last = Stage.all[each(0..Stage.all.size)]
  tab = begin(7, frame_rate: 4)
  for stage in Stage.all[..Int(last) + 1] { go_to(tab, stage) }
  tab.reload()

  expect tab.browser_messages().has("Leave site?") == last.has_unsaved
}

test "the sound stays off once it's been turned off" {
  tab = open_tab("/")
  expect tab.attribute("Sound", "aria-pressed") == "true"
  tab.click("Sound")
  tab.reload()

  expect tab.attribute("Sound", "aria-pressed") == "false"
}

test "on a phone the floor is turned, and a finger only has to land near a shelf" {
  set_time_limit(120s)
  tab = open_blank_tab()
  tab.resize(390, 760)
  tab.add_touch_screen()
  tab.visit("/?shift=7")
  tab.set_frame_rate(4)
  tab.tap("Start shift 7")
  wait_for_shelves(tab)
  expect tab.attribute(css(".picture"), "viewBox") == "0 0 740 1040"

  // C starts at (590, 767) in the turned picture, so this is half a meter outside its outline.
  tab.finger_down(css(".picture"), 590.0, 812.0)
  tab.finger_up()
  expect text_of(tab, "h2") == "Which will C meet?"
  tab.tap(css(".shelf.paint-3"))
  wait(4750ms)

  expect tab.has_text(css(".verdict"), "Spotted!") and not tab.overflows_horizontally(css("html"))
  next = tab.bounding_box("Next scene")
  expect next.y + next.height <= 760.0
}

test "nothing that a player does at random makes the page fail" {
  set_time_limit(180s)
  tab = begin(7, frame_rate: 4)
  tab.run_random_steps(150)
}
