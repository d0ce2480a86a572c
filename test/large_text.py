#!/usr/bin/env python3
"""Large text fits an upright phone. A test tab's font size can't be set."""
import itertools

from helpers.chromium import MIXED_CALLS, open_tab


def page_width(tab):
    return tab.run("() => document.documentElement.scrollWidth")


def a_shift_can_be_played(font_size, width, height):
    with open_tab("/?shift=7", width, height) as tab:
        tab.set_font_size(font_size)
        widths = [page_width(tab)]
        tab.click("Start shift 7")
        tab.wait_for(".play .shelf")
        tab.wait(2000)
        worth, bar, left = tab.boxes(".countdown > *")
        assert tab.texts(".countdown > *") == ["Worth 775", "", "Brakes in 6.0 s"]
        assert bar["width"] >= 40 and worth["left"] >= 0 and left["right"] <= width, (bar, left)
        widths.append(page_width(tab))

        tab.call("AB")
        tab.wait(2500)
        [slider] = tab.boxes(".controls input")
        assert slider["width"] >= 100, slider
        clocks = []
        for share in [0.3, 0.5, 0.7]:
            y = slider["y"] + slider["height"] / 2
            tab.touch((slider["right"] - 10, y), (slider["x"] + slider["width"] * share, y))
            clocks.append(float(tab.texts(".clock")[0].removesuffix(" s")))
        assert 0 < clocks[0] < clocks[1] < clocks[2] < 12, clocks
        widths.append(page_width(tab))

        tab.click("Next scene")
        tab.play(MIXED_CALLS[1:])
        widths.append(page_width(tab))
        tab.click("Drills")
        widths.append(page_width(tab))
        assert widths == [width] * 5, widths


for font_size, window in itertools.product([20, 24], [(360, 720), (390, 800)]):
    a_shift_can_be_played(font_size, *window)
