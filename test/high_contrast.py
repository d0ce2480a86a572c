#!/usr/bin/env python3
"""A high-contrast theme hides nothing. A test tab can't have one, and these go by the pixels."""
import itertools

from helpers.game import MIXED_CALLS, begin, call, open_shift, play, start_shift, wait_for_shelves

THEMES = ["dark", "light"]

# Gives the page `contrast`, and `decode`, which turns a screenshot into a reader of any box of it.
PIXELS = """() => {
  const linear = level => level <= 10 ? level / 3294.6 : ((level / 255 + 0.055) / 1.055) ** 2.4
  window.contrast = (a, b) => (Math.max(a, b) + 0.05) / (Math.min(a, b) + 0.05)
  window.decode = async png => {
    const bitmap = await createImageBitmap(new Blob([Uint8Array.from(atob(png), it => it.charCodeAt(0))]))
    const canvas = new OffscreenCanvas(bitmap.width, bitmap.height).getContext("2d")
    canvas.drawImage(bitmap, 0, 0)
    return box => {
      const { data } = canvas.getImageData(box.x, box.y, box.width, box.height)
      return Array.from({ length: data.length / 4 }, (_, i) =>
        0.2126 * linear(data[4 * i]) + 0.7152 * linear(data[4 * i + 1]) + 0.0722 * linear(data[4 * i + 2]))
    }
  }
}"""

# Each piece of text, with the contrast between the lightest and the darkest pixels in its box.
TEXT_CONTRASTS = """async (png, selector) => {
  const luminances = await decode(png), found = []
  for (const element of document.querySelectorAll(selector))
    for (const node of element.childNodes) {
      if (!node.data?.trim() || !element.checkVisibility() || element.closest(".sr-only, title")) continue
      const range = new Range()
      range.selectNode(node)
      const levels = luminances(range.getClientRects()[0]).sort((a, b) => a - b)
      found.push([node.data, contrast(levels[0], levels.at(-1))])
    }
  return found
}"""

# For each box, how many pixels have a contrast of 3 to 1 between one screenshot and the other.
CHANGED_PIXELS = """async (first, second, boxes) => {
  const [before, after] = [await decode(first), await decode(second)]
  return boxes.map(({ x, y, width, height }) => {
    const box = { x: x - 2, y: y - 2, width: width + 4, height: height + 4 }, other = after(box)
    return before(box).filter((level, i) => contrast(level, other[i]) >= 3).length
  })
}"""


def use_theme(tab, theme):
    features = [{"name": "forced-colors", "value": "active"}, {"name": "prefers-color-scheme", "value": theme}]
    tab.send("Emulation.setEmulatedMedia", features=features)
    tab.run(PIXELS)


def screenshot(tab):
    tab.run("() => document.getAnimations().forEach(it => it.cancel())")
    return tab.send("Page.captureScreenshot")["data"]


def pixels_changed(tab, selector, change, undo):
    """Runs `change` on each match, which is `it`, and counts the pixels that then look different."""
    boxes, before = [box for box in tab.boxes(selector) if box["width"] > 0], screenshot(tab)
    assert boxes, f"there's no {selector}"
    tab.run(f"selector => document.querySelectorAll(selector).forEach(it => {change})", selector)
    after = screenshot(tab)
    tab.run(f"selector => document.querySelectorAll(selector).forEach(it => {undo})", selector)
    return zip(boxes, tab.run(CHANGED_PIXELS, before, after, boxes))


def unseen(tab, *selectors):
    """The selectors that match something which could be taken away with no one noticing."""
    for selector in selectors:
        changes = pixels_changed(tab, selector, "it.style.opacity = 0", "it.style.opacity = ''")
        if any(count < max(box["width"], box["height"]) / 2 for box, count in changes):
            yield f"{selector} doesn't show"


def unreadable(tab, selector):
    found = tab.run(TEXT_CONTRASTS, screenshot(tab), selector)
    assert found, f"there's no text in {selector}"
    return [f"{text!r} has a contrast of {ratio:.1f}" for text, ratio in found if ratio < 4.5]


def looks_chosen(tab, selector):
    """For each match, whether most of it would look different if it weren't pressed."""
    change = "(it.was_pressed = it.ariaPressed, it.ariaPressed = 'false')"
    changes = pixels_changed(tab, selector, change, "it.ariaPressed = it.was_pressed")
    return [count > box["width"] * box["height"] / 3 for box, count in changes]


def bars_icons_and_what_is_chosen_stand_out(theme):
    with begin(1280, 800) as tab:
        use_theme(tab, theme)
        tab.wait(2000)
        faults = [*unseen(tab, ".fuse span", ".lamps li", "[aria-label=Sound] svg")]
        tab.click("Sound")
        faults += unseen(tab, "[aria-label=Sound] svg")
        tab.click("Shelf A")
        if looks_chosen(tab, ".keypad button") != [True, False, False, False]:
            faults.append("the chosen key doesn't stand out")

        call(tab, "B")
        tab.wait(2500)
        assert tab.texts(".findings b, .findings .by") == ["C and D", "meet", "A and B", "1.77 m"]
        faults += unreadable(tab, ".findings *")
        faults += unseen(tab, ".lit .gap")
        if looks_chosen(tab, ".findings button") != [False, True]:
            faults.append("the chosen row doesn't stand out")

        tab.click("Next scene")
        play(tab, MIXED_CALLS[1:])
        faults += unseen(tab, ".meter span", "figcaption .symbol")
        return [f"{theme}: {fault}" for fault in faults]


# A box with nothing in it can only be there for its color. This marks each one, in the usual colors.
MARK_PAINTED_BOXES = """() => {
  for (const it of document.querySelectorAll(".page :not(svg, svg *, input)")) {
    const { backgroundColor, boxShadow } = getComputedStyle(it)
    const is_empty = it.querySelector(".sr-only") ? it.matches("li") : it.innerHTML == ""
    it.toggleAttribute("data-painted", is_empty && (backgroundColor != "rgba(0, 0, 0, 0)" || boxShadow != "none"))
  }
}"""

# These leave out a replay's shelves and its unlit letters, which are dim in the usual colors too.
WORDS = ".page :not(:disabled, .flag:not(.lit) *)"
MARKS = ["[data-painted]", "button > svg", ".symbol", ".lit .gap", ".core", ".outline:not(.tower *)", ".line"]


def contrast_faults(tab, screen):
    """In each theme, all of the screen's words have to be readable, and all of its marks seen."""
    tab.send("Emulation.setEmulatedMedia", features=[])
    tab.resize(1280, 800)
    tab.resize(1280, tab.run("() => document.documentElement.scrollHeight"))
    tab.run(MARK_PAINTED_BOXES)
    for theme in THEMES:
        use_theme(tab, theme)
        faults = unreadable(tab, WORDS)
        faults += unseen(tab, *(selector for selector in MARKS if tab.boxes(selector)))
        yield from (f"{screen}, {theme}: {fault}" for fault in faults)


def alike_marks(tab):
    """The states of a scene's mark that can't be told apart."""
    for theme in THEMES:
        use_theme(tab, theme)
        for one, other in itertools.combinations(["waiting", "current", "spotted", "missed"], 2):
            tab.run("state => document.querySelector('.lamps li').className = state", one)
            [(_, count)] = pixels_changed(tab, ".lamps li:first-child", f"it.className = '{other}'", "0")
            if count < 15:
                yield f"{theme}: a scene that's {one} looks {other}"


def every_screen_shows():
    with open_shift(1280, 800) as tab:
        faults = [*contrast_faults(tab, "the first screen")]
        start_shift(tab)
        play(tab, MIXED_CALLS[:8])
        wait_for_shelves(tab)
        tab.click("Shelf J")
        faults += contrast_faults(tab, "a scene")
        call(tab, "A")
        tab.wait(2500)
        faults += contrast_faults(tab, "its replay")
        tab.click("C and F")
        tab.wait(2500)
        faults += contrast_faults(tab, "the answer's row")

        tab.click("See what fools you")
        faults += contrast_faults(tab, "the summary")
        tab.click("Drills")
        faults += contrast_faults(tab, "the grid of drills")
        tab.click("Oncoming, lopsided")
        play(tab, ["AB"] * 9)
        faults += contrast_faults(tab, "a drill's last screen")
        return [*faults, *alike_marks(tab)]


faults = every_screen_shows()
for theme in THEMES:
    faults += bars_icons_and_what_is_chosen_stand_out(theme)
assert faults == [], "\n".join(faults)
