#!/usr/bin/env python3
"""No choice moves a key or the floor. A test tab's font size can't be set."""
import itertools
import random

from helpers.chromium import FOOT, open_tab
from helpers.game import MIXED_CALLS, PHONES, begin_on_phone, play, wait_for_shelves
from helpers.stillness import mark_places


def key_middle(tab, letter):
    [key] = tab.boxes(f"[aria-label='Shelf {letter}']")
    return key["x"] + key["width"] / 2, key["y"] + key["height"] / 2


def two_taps_land_where_they_were_aimed(width, height):
    with begin_on_phone(24, width, height) as tab:
        assert tab.scroll_to(120) == 120
        tab.wait(2000)
        for x, y in [key_middle(tab, letter) for letter in "CD"]:
            tab.touch((x, y + 15))
        assert tab.texts("h2") == ["Calling C and D"], tab.texts("h2")
        tab.wait_for(".replay")
        assert tab.texts(".verdict h2") == ["Spotted! +775"]


# Takes each step, and reads back the prompt, its size beside the usual text, whether all its lines
# lie in its own box above the keys, and how far any edge of a key or the floor has moved.
TAKE_STEPS = """async steps => {
  const size_of = element => parseFloat(getComputedStyle(element).fontSize)
  const seen = []
  for (const step of steps) {
    if (step == "Escape") document.activeElement.dispatchEvent(new KeyboardEvent("keydown", { key: step, bubbles: true }))
    else document.querySelector(`[aria-label="Shelf ${step}"]`).click()
    await pass_time(0)

    const prompt = document.querySelector("h2"), range = new Range()
    const text = document.createTreeWalker(prompt, NodeFilter.SHOW_TEXT).nextNode()
    range.selectNode(text)
    const room = prompt.getBoundingClientRect(), keys = document.querySelector(".keypad").getBoundingClientRect()
    const fits = line =>
      room.left <= line.left && line.right <= room.right && room.top - 1 <= line.top && line.bottom <= room.bottom + 1
    seen.push([
      prompt.textContent,
      (size_of(text.parentElement) / size_of(document.documentElement)).toFixed(2),
      [...range.getClientRects()].every(fits) && room.bottom <= keys.top,
      distance_moved(),
    ])
  }
  return seen
}"""


def expect_all_stays(tab, steps):
    """Each step is a shelf's letter or Escape, with the prompt that follows it."""
    mark_places(tab)
    seen = tab.run(TAKE_STEPS, [step for step, _ in steps])
    for (_, wanted), (prompt, size, is_whole, distance) in zip(steps, seen, strict=True):
        assert prompt == wanted, (prompt, wanted)
        assert size == "1.35" and is_whole, f"'{prompt}' is cut off or resized"
        assert distance <= 1, f"'{prompt}' moves things by {distance:.0f} px"


def held(letter):
    return f"Which will {letter} meet?"


def calling(*letters):
    return "Calling " + " and ".join(sorted(letters))


CALL = [("C", "Which will C meet?"), ("D", "Calling C and D")]
CHANGE = [("A", "Calling A and C")]
LET_GO = [("Escape", "Which two will meet?")]


def a_changed_call_moves_nothing(font_size, width, height):
    with begin_on_phone(font_size, width, height) as tab:
        expect_all_stays(tab, CALL + CHANGE + LET_GO)
        play(tab, MIXED_CALLS[:8])
        wait_for_shelves(tab)
        assert len(tab.boxes(".keypad button")) == 10
        expect_all_stays(tab, CALL + CHANGE + LET_GO)


def the_floor_stays_at_the_foot_of_the_page():
    with begin_on_phone(24, 390, 800) as tab:
        assert tab.scroll_to(FOOT) > 0
        expect_all_stays(tab, CALL + LET_GO)


def the_usual_text_needs_no_scrolling():
    with begin_on_phone(16, 390, 800) as tab:
        [keypad] = tab.boxes(".keypad")
        assert 674 <= keypad["top"] <= 675 and tab.scroll_to(FOOT) == 0, keypad


def every_kind_of_choice(a, b, c):
    """Holds a shelf, calls, changes the call, and lets go in each way."""
    one_by_one = [(a, held(a)), (b, calling(a, b)), (c, calling(a, c)), (a, held(c)), (c, "Which two will meet?")]
    return one_by_one + [(b, held(b)), (c, calling(b, c))] + LET_GO


def movement_faults(tab, scene):
    """What moves in the scene that's up, on any of the phones, at any font size and drawn scrolls."""
    draws, letters = random.Random(scene), tab.texts(".keypad button")
    for (width, height), font_size in itertools.product(PHONES, range(16, 25)):
        tab.resize(width, height)
        tab.set_font_size(font_size)
        foot = tab.scroll_to(FOOT)
        for y in sorted({0, draws.randint(0, foot), foot}):
            tab.scroll_to(y)
            try:
                expect_all_stays(tab, every_kind_of_choice(*draws.sample(letters, 3)))
            except AssertionError as fault:
                yield f"{scene}, {width} wide at {font_size} px, {y} down: {fault}"


def no_choice_moves_anything_on_any_phone():
    with begin_on_phone(16, *PHONES[0]) as tab:
        # From scene 2 on, a failed save's notice makes the page longer.
        tab.fill_storage()
        faults = [*movement_faults(tab, "scene 1")]
        play(tab, MIXED_CALLS[:8])
        wait_for_shelves(tab)
        assert tab.boxes(".notices")
        faults += movement_faults(tab, "scene 9")

    with open_tab("/", *PHONES[0]) as tab:
        tab.click("Drills")
        tab.click("Oncoming, lopsided")
        wait_for_shelves(tab)
        faults += movement_faults(tab, "a drill")
    assert faults == [], "\n".join(faults)


def a_screen_reader_finds_only_the_prompt():
    with begin_on_phone(24, 390, 800) as tab:
        for letter, prompt in CALL:
            tab.click(f"Shelf {letter}")
            assert tab.spoken(".play [role=status]") == [prompt], tab.spoken(".play [role=status]")


the_usual_text_needs_no_scrolling()
for window in [(390, 800), (360, 720)]:
    two_taps_land_where_they_were_aimed(*window)
for font_size, window in itertools.product([23, 24], [(360, 720), (375, 667)]):
    a_changed_call_moves_nothing(font_size, *window)
the_floor_stays_at_the_foot_of_the_page()
no_choice_moves_anything_on_any_phone()
a_screen_reader_finds_only_the_prompt()
