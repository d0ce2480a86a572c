#!/usr/bin/env python3
"""A page that's scrolled stays still while its scene runs. A test tab's font size can't be set."""
from helpers.chromium import FOOT
from helpers.game import begin_on_phone, move_on, wait_for_shelves
from helpers.stillness import distance_moved, mark_places


def the_page_does_not_follow_a_shelf():
    with begin_on_phone(24, 390, 800) as tab:
        assert tab.scroll_to(160) == 160
        mark_places(tab)
        tab.wait(2000)
        assert distance_moved(tab) <= 1, f"it crept {distance_moved(tab):.0f} px"


def nothing_moves_while_a_call_can_be_made(font_size, width, height):
    """Each scene of a shift runs to its last frame, scrolled further than the one before."""
    faults = []
    with begin_on_phone(font_size, width, height) as tab:
        for scene in range(1, 10):
            wait_for_shelves(tab)
            y = tab.scroll_to(tab.scroll_to(FOOT) * scene // 9)
            mark_places(tab)
            most = 0
            # None of these calls waits long enough to stand.
            for letter in "ABAB-CDCD-BDBD-ACAC-ADAD-BCBC--":
                if letter != "-":
                    tab.click(f"Shelf {letter}")
                tab.wait(250)
                most = max(most, distance_moved(tab))
            assert tab.texts("h2, .left") == ["Brakes in 0.3 s", "Which two will meet?"], tab.texts("h2, .left")
            if most > 1:
                faults.append(f"scene {scene}, {width} wide at {font_size} px, {y} down: things move by {most:.0f} px")
            move_on(tab)
    assert faults == [], "\n".join(faults)


the_page_does_not_follow_a_shelf()
for font_size, window in [(16, (360, 560)), (20, (375, 667)), (24, (390, 800))]:
    nothing_moves_while_a_call_can_be_made(font_size, *window)
