#!/usr/bin/env python3
"""No notice covers a scene or a replay. A test tab's clipboard can't refuse or be slow."""
from helpers.chromium import MIXED_CALLS, open_tab

COPIED = "Copied your score, with a link to the same nine scenes."
REFUSED = "This browser wouldn't copy the link. It's http"


def finish_shift(tab):
    # The clipboard now answers only when `answer` is called.
    tab.run("() => { navigator.clipboard.writeText = () => new Promise((...ends) => window.ends = ends) }")
    tab.click("Start shift 7")
    tab.play(MIXED_CALLS)


def answer(tab, is_allowed):
    tab.run("is_allowed => is_allowed ? ends[0]() : ends[1](new DOMException('', 'NotAllowedError'))", is_allowed)
    tab.wait(1000)


def notice(tab):
    return " | ".join(tab.texts(".toast"))


def copied_notice_leaves_the_keypad_free():
    with open_tab("/?shift=7", 375, 667) as tab:
        finish_shift(tab)
        tab.tap("Challenge a friend")
        answer(tab, True)
        assert notice(tab).startswith(COPIED), notice(tab)
        tab.tap("New shift")
        assert notice(tab) == "", notice(tab)
        tab.wait_for(".play .shelf")
        tab.wait(500)
        tab.tap("Shelf A")
        assert tab.texts("h2") == ["Which will A meet?"]


def refusal_stays_on_the_summary_and_only_there():
    with open_tab("/?shift=7", 390, 800) as tab:
        finish_shift(tab)
        tab.tap("Challenge a friend")
        answer(tab, False)
        tab.wait(60_000)
        assert notice(tab).startswith(REFUSED), notice(tab)
        tab.tap("Replay 1")
        assert notice(tab) == "", notice(tab)
        tab.wait(1000)
        tab.tap("Back to the summary")
        tab.wait(1000)
        assert tab.boxes(".summary") and notice(tab) == "", notice(tab)

        tab.tap("Challenge a friend")
        answer(tab, False)
        assert notice(tab).startswith(REFUSED), notice(tab)
        tab.tap("New shift")
        tab.call("")
        assert notice(tab) == "", notice(tab)
        tab.tap("Next scene")
        assert tab.texts(".announcement strong") == ["Scene 2"]


copied_notice_leaves_the_keypad_free()
refusal_stays_on_the_summary_and_only_there()
