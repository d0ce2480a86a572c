#!/usr/bin/env python3
"""A page that's scrolled stays still while its scene runs. A test tab's font size can't be set."""
from helpers.phone import FOOT, begin, scroll_to


def edges(tab):
    return [box[side] for box in tab.boxes(".floor, .keypad button") for side in ["left", "top", "right", "bottom"]]


def moved(tab, before):
    """How far any edge of a key or the floor now is from where it was."""
    return max(abs(now - then) for now, then in zip(edges(tab), before, strict=True))


def the_page_does_not_follow_a_shelf():
    with begin(24, 390, 800) as tab:
        assert scroll_to(tab, 160) == 160
        before = edges(tab)
        tab.wait(2000)
        assert moved(tab, before) <= 1, f"it crept {moved(tab, before):.0f} px"


def nothing_moves_while_a_call_can_be_made(font_size, width, height):
    """Each scene of a shift runs to its last frame, scrolled further than the one before."""
    faults = []
    with begin(font_size, width, height) as tab:
        for scene in range(1, 10):
            tab.wait_for(".play .shelf")
            y = scroll_to(tab, scroll_to(tab, FOOT) * scene // 9)
            before, most = edges(tab), 0
            # None of these calls waits long enough to stand.
            for letter in "ABAB-CDCD-BDBD-ACAC-ADAD-BCBC--":
                if letter != "-":
                    tab.click(f"Shelf {letter}")
                tab.wait(250)
                most = max(most, moved(tab, before))
            assert tab.texts("h2, .left") == ["Brakes in 0.3 s", "Which two will meet?"], tab.texts("h2, .left")
            if most > 1:
                faults.append(f"scene {scene}, {width} wide at {font_size} px, {y} down: things move by {most:.0f} px")
            tab.wait_for(".replay")
            tab.click(*tab.texts(".replay .primary"))
    assert faults == [], "\n".join(faults)


the_page_does_not_follow_a_shelf()
for font_size, window in [(16, (360, 560)), (20, (375, 667)), (24, (390, 800))]:
    nothing_moves_while_a_call_can_be_made(font_size, *window)
