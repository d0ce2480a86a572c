#!/usr/bin/env python3
"""No choice moves a key or the floor. A test tab's font size can't be set."""
import contextlib
import itertools

from helpers.chromium import MIXED_CALLS, open_tab

FOOT = 10_000


@contextlib.contextmanager
def begin(font_size, width, height):
    """Starts shift 7 on a touch screen."""
    with open_tab("/?shift=7", width, height) as tab:
        tab.send("Emulation.setTouchEmulationEnabled", enabled=True)
        tab.set_font_size(font_size)
        tab.click("Start shift 7")
        tab.wait_for(".play .shelf")
        yield tab


def scroll_to(tab, y):
    """Returns how far the page could scroll."""
    return tab.run("y => (scrollTo(0, y), scrollY)", y)


def key_middle(tab, letter):
    [key] = tab.boxes(f"[aria-label='Shelf {letter}']")
    return key["x"] + key["width"] / 2, key["y"] + key["height"] / 2


def edges(tab):
    return [box[side] for box in tab.boxes(".floor, .keypad button") for side in ["left", "top", "right", "bottom"]]


def moved(tab, before):
    """How far any edge of a key or the floor now is from where it was."""
    return max(abs(now - then) for now, then in zip(edges(tab), before, strict=True))


def two_taps_land_where_they_were_aimed(width, height):
    with begin(24, width, height) as tab:
        assert scroll_to(tab, 120) == 120
        tab.wait(2000)
        for x, y in [key_middle(tab, letter) for letter in "CD"]:
            tab.touch((x, y + 15))
        assert tab.texts("h2") == ["Calling C and D"], tab.texts("h2")
        tab.wait_for(".replay")
        assert tab.texts(".verdict h2") == ["Spotted! +775"]


def expect_all_stays(tab, steps):
    """Each step is a shelf's letter or Escape, with the prompt that follows it."""
    before = edges(tab)
    for step, prompt in steps:
        tab.press(step) if step == "Escape" else tab.click(f"Shelf {step}")
        assert tab.texts("h2") == [prompt], tab.texts("h2")
        assert moved(tab, before) <= 1, (prompt, moved(tab, before))


CALL = [("C", "Which will C meet?"), ("D", "Calling C and D")]
CHANGE = [("A", "Calling A and C")]
LET_GO = [("Escape", "Which two will meet?")]


def a_changed_call_moves_nothing(font_size, width, height):
    with begin(font_size, width, height) as tab:
        expect_all_stays(tab, CALL + CHANGE + LET_GO)
        tab.play(MIXED_CALLS[:8])
        tab.wait_for(".play .shelf")
        assert len(tab.boxes(".keypad button")) == 10
        expect_all_stays(tab, CALL + CHANGE + LET_GO)


def the_floor_stays_at_the_foot_of_the_page():
    with begin(24, 390, 800) as tab:
        assert scroll_to(tab, FOOT) > 0
        expect_all_stays(tab, CALL + LET_GO)


def the_usual_text_needs_no_scrolling():
    with begin(16, 390, 800) as tab:
        [keypad] = tab.boxes(".keypad")
        assert 674 <= keypad["top"] <= 675 and scroll_to(tab, FOOT) == 0, keypad


the_usual_text_needs_no_scrolling()
for window in [(390, 800), (360, 720)]:
    two_taps_land_where_they_were_aimed(*window)
for font_size, window in itertools.product([23, 24], [(360, 720), (375, 667)]):
    a_changed_call_moves_nothing(font_size, *window)
the_floor_stays_at_the_foot_of_the_page()
