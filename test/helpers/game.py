"""Plays the game in one of chromium.py's tabs."""
import contextlib

from helpers.chromium import open_tab

PHONES = [(360, 640), (375, 667), (390, 800), (412, 915), (430, 932), (480, 854), (600, 960), (720, 1280)]

# Every kind of verdict for shift 7: scene 1 is called wrong, and scene 3 runs out.
MIXED_CALLS = ["AB", "BD", "", "AB", "AD", "CG", "EH", "AC", "CF"]


@contextlib.contextmanager
def open_shift(width, height, font_size=16, has_touch_screen=False):
    """Opens shift 7's link, on its first screen."""
    with open_tab("/?shift=7", width, height) as tab:
        if has_touch_screen:
            tab.add_touch_screen()
        tab.set_font_size(font_size)
        yield tab


def start_shift(tab):
    tab.click("Start shift 7")
    wait_for_shelves(tab)


@contextlib.contextmanager
def begin(width, height, **device):
    """Opens shift 7 and starts it, for a script that has no use for the first screen."""
    with open_shift(width, height, **device) as tab:
        start_shift(tab)
        yield tab


def begin_on_phone(font_size, width, height):
    return begin(width, height, font_size=font_size, has_touch_screen=True)


def wait_for_shelves(tab):
    tab.wait_for(".play .shelf")


def call(tab, letters):
    """Chooses these shelves as soon as the scene begins, and waits for its replay."""
    wait_for_shelves(tab)
    for letter in letters:
        tab.click(f"Shelf {letter}")
    tab.wait_for(".replay")


def move_on(tab):
    tab.wait_for(".replay")
    tab.click(*tab.texts(".replay .primary"))


def play(tab, calls):
    """Plays a scene for each call, and leaves its replay."""
    for letters in calls:
        call(tab, letters)
        move_on(tab)
    tab.wait(1000)
