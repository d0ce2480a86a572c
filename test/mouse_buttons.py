#!/usr/bin/env python3
"""A key and a shelf take the same presses from a mouse. A test tab can't hold two of its buttons."""
import itertools

from helpers.game import begin

BUTTONS = {"left": 1, "right": 2, "middle": 4}


def prompts(tab, selector, changes):
    """Presses or releases each of these buttons in turn, and lists what the page says after each."""
    [box], held, said = tab.boxes(selector), 0, []
    middle = {"x": box["x"] + box["width"] / 2, "y": box["y"] + box["height"] / 2}
    for button in changes:
        held ^= BUTTONS[button]
        kind = "mousePressed" if held & BUTTONS[button] else "mouseReleased"
        tab.send("Input.dispatchMouseEvent", type=kind, button=button, buttons=held, clickCount=1, **middle)
        tab.wait(0)
        said += tab.texts("h2")

    if said[-1] != "Which two will meet?":
        tab.click("Shelf C")
    tab.wait(500)
    return said


for other in ["right", "middle"]:
    with begin(1280, 800) as tab:
        for changes in sorted(set(itertools.permutations(["left", other] * 2))):
            on_key, on_shelf = (prompts(tab, it, changes) for it in [".keypad .paint-2", ".shelf.paint-2"])
            assert on_key == on_shelf, (changes, on_key)
            assert on_key[0] == ("Which will C meet?" if changes[0] == "left" else "Which two will meet?")
