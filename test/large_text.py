#!/usr/bin/env python3
"""Large text fits an upright phone. A test tab's font size can't be set."""
import itertools

from helpers.game import MIXED_CALLS, PHONES, call, open_shift, play, start_shift, wait_for_shelves


def page_width(tab):
    return tab.run("() => document.documentElement.scrollWidth")


def the_countdown_and_the_slider_stay_usable(font_size, width, height):
    with open_shift(width, height, font_size=font_size) as tab:
        widths = [page_width(tab)]
        start_shift(tab)
        tab.wait(2000)
        worth, bar, left = tab.boxes(".countdown > *")
        assert tab.texts(".countdown > *") == ["Worth 775", "", "Brakes in 6.0 s"]
        assert bar["width"] >= 40 and worth["left"] >= 0 and left["right"] <= width, (bar, left)
        widths.append(page_width(tab))

        call(tab, "AB")
        tab.wait(2500)
        [slider] = tab.boxes(".controls input")
        assert slider["width"] >= 100, slider
        clocks = []
        for share in [0.3, 0.5, 0.7]:
            y = slider["y"] + slider["height"] / 2
            tab.touch((slider["right"] - 10, y), (slider["x"] + slider["width"] * share, y))
            clocks.append(float(tab.texts(".clock")[0].removesuffix(" s")))
        assert 0 < clocks[0] < clocks[1] < clocks[2] < 12, clocks
        widths.append(page_width(tab))

        tab.click("Next scene")
        play(tab, MIXED_CALLS[1:])
        widths.append(page_width(tab))
        tab.click("Drills")
        widths.append(page_width(tab))
        assert widths == [width] * 5, widths


# The size of each piece of text outside the pictures, and the pieces that spill out of a box
# round them, or lie on another piece. Anything that floats is left out of the last of those.
READ_TEXT = """() => {
  const pieces = [], faults = [], nodes = document.createTreeWalker(document.body, NodeFilter.SHOW_TEXT)
  while (nodes.nextNode()) {
    const text = nodes.currentNode.data.trim(), parent = nodes.currentNode.parentElement
    if (!text || !parent.checkVisibility() || parent.closest("svg, .sr-only")) continue
    const style = getComputedStyle(parent), range = new Range()
    if (style.clipPath != "none") continue
    range.selectNode(nodes.currentNode)
    const lines = [...range.getClientRects()], box = range.getBoundingClientRect()
    for (const around of [parent.closest("button, td, th, li, p"), parent.closest(".panel"), document.body]) {
      const room = around?.getBoundingClientRect() ?? box
      if (box.left < room.left - 1 || box.right > room.right + 1) faults.push(`${text} spills out`)
    }

    const floats = parent.closest(".toast, .replay .primary")
    const covers = (a, b) =>
      a.left < b.right - 1 && b.left < a.right - 1 && a.top < b.y + b.height / 2 && b.y + b.height / 2 < a.bottom
    for (const other of floats ? [] : pieces)
      if (lines.some(a => other.lines.some(b => covers(a, b)))) faults.push(`${text} is on ${other.text}`)
    pieces.push({ text, lines: floats ? [] : lines, size: parseFloat(style.fontSize) })
  }
  return [pieces.map(it => it.size), faults]
}"""

LEAST_WIDTHS = {".controls input": 100, ".fuse": 40, ".meter": 20}


def fit_faults(tab, screen):
    """What's wrong with the screen that's up, on any of the phones at any font size."""
    for width, height in PHONES:
        tab.resize(width, height)
        for font_size in range(16, 25):
            tab.set_font_size(font_size)
            sizes, faults = tab.run(READ_TEXT)
            if font_size == 16:
                usual_sizes = sizes

            # In a wider window, a scene's announcement grows with the window too.
            scales = [size / usual for size, usual in zip(sizes, usual_sizes) if width < 560]
            if any(abs(scale - font_size / 16) > 0.01 for scale in scales):
                faults.append("some text isn't the size that was asked for")
            if page_width(tab) > width:
                faults.append("it scrolls sideways")
            if tab.run("() => (it => it?.scrollWidth > it?.clientWidth)(document.querySelector(':has(> table)'))"):
                faults.append("its table scrolls sideways")
            for selector, least in LEAST_WIDTHS.items():
                if any(box["width"] < least for box in tab.boxes(selector)):
                    faults.append(f"{selector} is too narrow")
            if faults:
                yield f"{screen}, {width} wide at {font_size} px: {', '.join(sorted(set(faults)))}"


def every_screen_fits():
    # Buttons are larger on a touch screen.
    with open_shift(*PHONES[0], has_touch_screen=True) as tab:
        faults = [*fit_faults(tab, "the first screen")]
        start_shift(tab)
        play(tab, MIXED_CALLS[:8])
        faults += fit_faults(tab, "a scene's announcement")
        wait_for_shelves(tab)
        faults += fit_faults(tab, "a scene of ten shelves")
        call(tab, "AB")
        tab.wait(2500)
        faults += fit_faults(tab, "its replay")

        tab.click("See what fools you")
        tab.click("New shift")
        play(tab, ["AB"] * 9)
        for label in ["Last 2 shifts", "List the chart's marks", "Challenge a friend"]:
            tab.click(label)
        tab.wait_for(".toast")
        faults += fit_faults(tab, "the summary")
        tab.click("Drills")
        faults += fit_faults(tab, "the grid of drills")

        tab.click("Oncoming, lopsided")
        wait_for_shelves(tab)
        # This script can't spot a random scene's answer, so it writes in the widest score.
        tab.run("() => document.querySelector('.score b').firstChild.data = '8,888'")
        faults += fit_faults(tab, "a drill's scene")
        call(tab, "AB")
        faults += fit_faults(tab, "a drill's replay")
        tab.click("Next scene")
        play(tab, ["AB"] * 8)
        faults += fit_faults(tab, "a drill's last screen")

        tab.send("Page.navigate", url=tab.run("() => location.origin + '/?shift=7'"))
        tab.wait_for(".title .hint")
        faults += fit_faults(tab, "a repeat's first screen")
        assert faults == [], "\n".join(faults)


every_screen_fits()
for font_size, window in itertools.product([20, 24], [(360, 720), (390, 800)]):
    the_countdown_and_the_slider_stay_usable(font_size, *window)
