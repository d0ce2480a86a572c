import test_tabs
import ./helpers/player { begin, name }
import ./helpers/reading { text_of }
import ./rules/shift { Shift }

with test_tabs

test "a letter can be typed as the capital that's on its shelf" {
  tab = begin(7)
  tab.press("shift+c")

  expect text_of(tab, "h2") == "Which will C meet?"
}

test "every letter names its shelf in either case, unless it's part of a browser's shortcut" {
  index = each(0..10)
  key = each(name(index), name(index).lower_ascii())
  (shift, ctrl, alt, meta) =
    (each(false, true), each(false, true), each(false, true), each(false, true))
  var listener = shortcuts.Listener()

  // Caps Lock gives a capital without Shift, and on some systems a small letter with it.
  heard = key_meant(edit listener, KeyEvent { key, shift, ctrl, alt, meta })
  expect heard == if ctrl or alt or meta { none } else { Key.shelf(index) }
}

// A test tab has only a US keyboard, so these make the browser's events by hand.
fn shelf_for(event: KeyEvent) -> Size? {
  var listener = shortcuts.Listener()
  if key_meant(edit listener, event) is some(:shelf(index)) { index } else { none }
}

test "a Russian key means the letter in its place, and a French one the letter that it types" {
  var shift = Shift(7)
  for (key, code) in [("с", "KeyC"), ("в", "KeyD")] {
    if shelf_for(KeyEvent { key, code }) is some(index) { shift.series.tap(index) }
  }

  shift.series.advance(750)
  expect shift.series.round.verdict() == :spotted
  expect shelf_for(KeyEvent { key: "Ф", code: "KeyA", shift: true }) == 0
  expect shelf_for(KeyEvent { key: "a", code: "KeyQ" }) == 0
  expect shelf_for(KeyEvent { key: "q", code: "KeyA" }) is none
}

const places = "QWERTYUIOPASDFGHJKLZXCVBNM"

// What each layout types in those places, and the letter that each key should then mean.
const layouts = [
  ("й ц у к е н г ш щ з ф ы в а п р о л д я ч с м и т ь", places),
  ("Й Ц У К Е Н Г Ш Щ З Ф Ы В А П Р О Л Д Я Ч С М И Т Ь", places),
  ("; ς ε ρ τ υ θ ι ο π α σ δ φ γ η ξ κ λ ζ χ ψ ω β ν μ", "-WERTYUIOPASDFGHJKLZXCVBNM"),
  ("ض ص ث ق ف غ ع ه خ ح ش س ي ب ل ا ت ن م ئ ء ؤ ر لا ى ة", places),
  ("f g ğ ı o d r n h p u i e a ü t k m l j ö v c ç z s", "FGERODRNHPUIEAGTKMLJXVCBZS"),
  ("a z e r t y u i o p q s d f g h j k l w x c v b n ,", "AZERTYUIOPQSDFGHJKLWXCVBN-"),
  ("' , . p y f g c r l a o e u i d h t n ; q j k x b m", "---PYFGCRLAOEUIDHTN-QJKXBM"),
]

test "on any layout, each key means its letter, unless it's part of a browser's shortcut" {
  (typed, meant) = layouts[each(0..layouts.size)]
  (shift, ctrl, alt, meta) =
    (each(false, true), each(false, true), each(false, true), each(false, true))

  for i, key in typed.split(' ').list() {
    heard = shelf_for(KeyEvent { key, code: "Key{Char(places[i])}", shift, ctrl, alt, meta })
    expect heard == if ctrl or alt or meta { none } else { "ABCDEFGHIJ".find(meant[i]) }
  }
}

test "a key that types nothing, or is in no letter's place, means no shelf" {
  for (key, code) in [("Dead", "KeyA"), ("Process", "KeyB"), ("é", "Digit2"), ("ф", "")] {
    expect shelf_for(KeyEvent { key, code }) is none
  }
}
