#!/usr/bin/env python3
"""A high-contrast theme hides nothing. A test tab can't have one, and these go by the pixels."""
from helpers.chromium import MIXED_CALLS, open_tab

# Gives the page `contrast`, and `decode`, which turns a screenshot into a reader of any box of it.
PIXELS = """() => {
  const linear = level => level <= 10 ? level / 3294.6 : ((level / 255 + 0.055) / 1.055) ** 2.4
  window.contrast = (a, b) => (Math.max(a, b) + 0.05) / (Math.min(a, b) + 0.05)
  window.decode = async png => {
    const bitmap = await createImageBitmap(new Blob([Uint8Array.from(atob(png), it => it.charCodeAt(0))]))
    const canvas = new OffscreenCanvas(bitmap.width, bitmap.height).getContext("2d")
    canvas.drawImage(bitmap, 0, 0)
    return box => {
      const { data } = canvas.getImageData(box.x, box.y, box.width, box.height)
      return Array.from({ length: data.length / 4 }, (_, i) =>
        0.2126 * linear(data[4 * i]) + 0.7152 * linear(data[4 * i + 1]) + 0.0722 * linear(data[4 * i + 2]))
    }
  }
}"""

# Each piece of text, with the contrast between the lightest and the darkest pixels in its box.
TEXT_CONTRASTS = """async (png, selector) => {
  const luminances = await decode(png), found = []
  for (const element of document.querySelectorAll(selector))
    for (const node of element.childNodes) {
      if (!node.data?.trim() || !element.checkVisibility() || element.closest(".sr-only, title")) continue
      const range = new Range()
      range.selectNode(node)
      const levels = luminances(range.getClientRects()[0]).sort((a, b) => a - b)
      found.push([node.data, contrast(levels[0], levels.at(-1))])
    }
  return found
}"""

# For each box, how many pixels have a contrast of 3 to 1 between one screenshot and the other.
CHANGED_PIXELS = """async (first, second, boxes) => {
  const [before, after] = [await decode(first), await decode(second)]
  return boxes.map(({ x, y, width, height }) => {
    const box = { x: x - 2, y: y - 2, width: width + 4, height: height + 4 }, other = after(box)
    return before(box).filter((level, i) => contrast(level, other[i]) >= 3).length
  })
}"""


def use_theme(tab, theme):
    features = [{"name": "forced-colors", "value": "active"}, {"name": "prefers-color-scheme", "value": theme}]
    tab.send("Emulation.setEmulatedMedia", features=features)
    tab.run(PIXELS)


def screenshot(tab):
    tab.run("() => document.getAnimations().forEach(it => it.cancel())")
    return tab.send("Page.captureScreenshot")["data"]


def pixels_changed(tab, selector, change, undo):
    """Runs `change` on each match, which is `it`, and counts the pixels that then look different."""
    boxes, before = [box for box in tab.boxes(selector) if box["width"] > 0], screenshot(tab)
    assert boxes, f"there's no {selector}"
    tab.run(f"selector => document.querySelectorAll(selector).forEach(it => {change})", selector)
    after = screenshot(tab)
    tab.run(f"selector => document.querySelectorAll(selector).forEach(it => {undo})", selector)
    return zip(boxes, tab.run(CHANGED_PIXELS, before, after, boxes))


def unseen(tab, *selectors):
    """The selectors that match something which could be taken away with no one noticing."""
    for selector in selectors:
        changes = pixels_changed(tab, selector, "it.style.opacity = 0", "it.style.opacity = ''")
        if any(count < max(box["width"], box["height"]) / 2 for box, count in changes):
            yield f"{selector} doesn't show"


def unreadable(tab, selector):
    found = tab.run(TEXT_CONTRASTS, screenshot(tab), selector)
    assert found, f"there's no text in {selector}"
    return [f"{text!r} has a contrast of {ratio:.1f}" for text, ratio in found if ratio < 4.5]


def looks_chosen(tab, selector):
    """For each match, whether most of it would look different if it weren't pressed."""
    change = "(it.was_pressed = it.ariaPressed, it.ariaPressed = 'false')"
    changes = pixels_changed(tab, selector, change, "it.ariaPressed = it.was_pressed")
    return [count > box["width"] * box["height"] / 3 for box, count in changes]


def a_shift_can_be_played(theme):
    with open_tab("/?shift=7", 1280, 800) as tab:
        use_theme(tab, theme)
        tab.click("Start shift 7")
        tab.wait_for(".play .shelf")
        tab.wait(2000)
        faults = [*unseen(tab, ".fuse span", ".lamps li", "[aria-label=Sound] svg")]
        tab.click("Sound")
        faults += unseen(tab, "[aria-label=Sound] svg")
        tab.click("Shelf A")
        if looks_chosen(tab, ".keypad button") != [True, False, False, False]:
            faults.append("the chosen key doesn't stand out")

        tab.call("B")
        tab.wait(2500)
        assert tab.texts(".findings b, .findings .by") == ["C and D", "meet", "A and B", "1.77 m"]
        faults += unreadable(tab, ".findings *")
        faults += unseen(tab, ".lit .gap")
        if looks_chosen(tab, ".findings button") != [False, True]:
            faults.append("the chosen row doesn't stand out")

        tab.click("Next scene")
        tab.play(MIXED_CALLS[1:])
        faults += unseen(tab, ".meter span", "figcaption .symbol")
        return [f"{theme}: {fault}" for fault in faults]


faults = [fault for theme in ["dark", "light"] for fault in a_shift_can_be_played(theme)]
assert faults == [], "\n".join(faults)
