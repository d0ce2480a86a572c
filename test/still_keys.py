#!/usr/bin/env python3
"""No choice moves a key or the floor. A test tab's font size can't be set."""
import itertools
import random

from helpers.chromium import MIXED_CALLS, PHONES, open_tab
from helpers.phone import FOOT, begin, edges, moved, scroll_to


def key_middle(tab, letter):
    [key] = tab.boxes(f"[aria-label='Shelf {letter}']")
    return key["x"] + key["width"] / 2, key["y"] + key["height"] / 2


def two_taps_land_where_they_were_aimed(width, height):
    with begin(24, width, height) as tab:
        assert scroll_to(tab, 120) == 120
        tab.wait(2000)
        for x, y in [key_middle(tab, letter) for letter in "CD"]:
            tab.touch((x, y + 15))
        assert tab.texts("h2") == ["Calling C and D"], tab.texts("h2")
        tab.wait_for(".replay")
        assert tab.texts(".verdict h2") == ["Spotted! +775"]


# The prompt's size, and whether all its lines lie in its own box, above the keys.
READ_PROMPT = """() => {
  const prompt = document.querySelector("h2"), range = new Range()
  const text = document.createTreeWalker(prompt, NodeFilter.SHOW_TEXT).nextNode()
  range.selectNode(text)
  const room = prompt.getBoundingClientRect(), keys = document.querySelector(".keypad").getBoundingClientRect()
  const fits = line =>
    room.left <= line.left && line.right <= room.right && room.top - 1 <= line.top && line.bottom <= room.bottom + 1
  const size = parseFloat(getComputedStyle(text.parentElement).fontSize)
  const usual = parseFloat(getComputedStyle(document.documentElement).fontSize)
  return [(size / usual).toFixed(2), [...range.getClientRects()].every(fits) && room.bottom <= keys.top]
}"""


def expect_all_stays(tab, steps):
    """Each step is a shelf's letter or Escape, with the prompt that follows it."""
    before = edges(tab)
    for step, prompt in steps:
        if step == "Escape":
            tab.press(step)
        else:
            tab.click(f"Shelf {step}")
        assert tab.texts("h2") == [prompt], tab.texts("h2")
        assert tab.run(READ_PROMPT) == ["1.35", True], f"'{prompt}' is cut off or resized"
        assert moved(tab, before) <= 1, f"'{prompt}' moves things by {moved(tab, before):.0f} px"


def held(letter):
    return f"Which will {letter} meet?"


def calling(*letters):
    return "Calling " + " and ".join(sorted(letters))


CALL = [("C", "Which will C meet?"), ("D", "Calling C and D")]
CHANGE = [("A", "Calling A and C")]
LET_GO = [("Escape", "Which two will meet?")]


def a_changed_call_moves_nothing(font_size, width, height):
    with begin(font_size, width, height) as tab:
        expect_all_stays(tab, CALL + CHANGE + LET_GO)
        tab.play(MIXED_CALLS[:8])
        tab.wait_for(".play .shelf")
        assert len(tab.boxes(".keypad button")) == 10
        expect_all_stays(tab, CALL + CHANGE + LET_GO)


def the_floor_stays_at_the_foot_of_the_page():
    with begin(24, 390, 800) as tab:
        assert scroll_to(tab, FOOT) > 0
        expect_all_stays(tab, CALL + LET_GO)


def the_usual_text_needs_no_scrolling():
    with begin(16, 390, 800) as tab:
        [keypad] = tab.boxes(".keypad")
        assert 674 <= keypad["top"] <= 675 and scroll_to(tab, FOOT) == 0, keypad


def every_kind_of_choice(a, b, c):
    """Holds a shelf, calls, changes the call, and lets go in each way."""
    one_by_one = [(a, held(a)), (b, calling(a, b)), (c, calling(a, c)), (a, held(c)), (c, "Which two will meet?")]
    return one_by_one + [(b, held(b)), (c, calling(b, c))] + LET_GO


def faults_of(tab, scene):
    """What moves in the scene that's up, on any of the phones, at any font size and drawn scrolls."""
    draws, letters = random.Random(scene), tab.texts(".keypad button")
    for (width, height), font_size in itertools.product(PHONES, range(16, 25)):
        tab.resize(width, height)
        tab.set_font_size(font_size)
        foot = scroll_to(tab, FOOT)
        for y in sorted({0, draws.randint(0, foot), foot}):
            scroll_to(tab, y)
            try:
                expect_all_stays(tab, every_kind_of_choice(*draws.sample(letters, 3)))
            except AssertionError as fault:
                yield f"{scene}, {width} wide at {font_size} px, {y} down: {fault}"
                tab.press("Escape")


def no_choice_moves_anything_on_any_phone():
    with begin(16, *PHONES[0]) as tab:
        # From scene 2 on, a failed save's notice makes the page longer.
        tab.run("() => { Storage.prototype.setItem = () => { throw new DOMException('', 'QuotaExceededError') } }")
        faults = [*faults_of(tab, "scene 1")]
        tab.play(MIXED_CALLS[:8])
        tab.wait_for(".play .shelf")
        assert tab.boxes(".notices")
        faults += faults_of(tab, "scene 9")

    with open_tab("/", *PHONES[0]) as tab:
        tab.click("Drills")
        tab.click("Oncoming, lopsided")
        tab.wait_for(".play .shelf")
        faults += faults_of(tab, "a drill")
    assert faults == [], "\n".join(faults)


def a_screen_reader_finds_only_the_prompt():
    with begin(24, 390, 800) as tab:
        for letter, prompt in CALL:
            tab.click(f"Shelf {letter}")
            assert tab.spoken(".play [role=status]") == [prompt], tab.spoken(".play [role=status]")


the_usual_text_needs_no_scrolling()
for window in [(390, 800), (360, 720)]:
    two_taps_land_where_they_were_aimed(*window)
for font_size, window in itertools.product([23, 24], [(360, 720), (375, 667)]):
    a_changed_call_moves_nothing(font_size, *window)
the_floor_stays_at_the_foot_of_the_page()
no_choice_moves_anything_on_any_phone()
a_screen_reader_finds_only_the_prompt()
