"""Opens a scene on a phone, scrolls it, and measures where its keys and its floor are."""
import contextlib

from helpers.chromium import open_tab

FOOT = 10_000


@contextlib.contextmanager
def begin(font_size, width, height):
    """Starts shift 7 on a touch screen."""
    with open_tab("/?shift=7", width, height) as tab:
        tab.send("Emulation.setTouchEmulationEnabled", enabled=True)
        tab.set_font_size(font_size)
        tab.click("Start shift 7")
        tab.wait_for(".play .shelf")
        yield tab


def scroll_to(tab, y):
    """Returns how far the page could scroll."""
    return tab.run("y => (scrollTo(0, y), scrollY)", y)


def edges(tab):
    return [box[side] for box in tab.boxes(".floor, .keypad button") for side in ["left", "top", "right", "bottom"]]


def moved(tab, before):
    """How far any edge of a key or the floor now is from where it was."""
    return max(abs(now - then) for now, then in zip(edges(tab), before, strict=True))
