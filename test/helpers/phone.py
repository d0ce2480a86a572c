"""Opens a scene on a phone, and scrolls it."""
import contextlib

from helpers.chromium import open_tab

FOOT = 10_000


@contextlib.contextmanager
def begin(font_size, width, height):
    """Starts shift 7 on a touch screen."""
    with open_tab("/?shift=7", width, height) as tab:
        tab.send("Emulation.setTouchEmulationEnabled", enabled=True)
        tab.set_font_size(font_size)
        tab.click("Start shift 7")
        tab.wait_for(".play .shelf")
        yield tab


def scroll_to(tab, y):
    """Returns where the page stops, which is no further down than its foot."""
    return tab.run("y => (scrollTo(0, y), scrollY)", y)
