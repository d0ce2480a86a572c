#!/usr/bin/env python3
"""No notice covers a scene or a replay, or offers what does nothing. A test tab's clipboard can't
refuse or be slow."""
import contextlib
import itertools

from helpers.chromium import open_tab
from helpers.game import MIXED_CALLS, begin, call, move_on, play, wait_for_shelves

COPIED = "Copied your score, with a link to the same nine scenes."
REFUSED = "This browser wouldn't copy the link. It's http"
UNSAVED = "Your changes couldn't be saved on this device."


@contextlib.contextmanager
def open_summary(width, height):
    with begin(width, height) as tab:
        # The clipboard now answers only when `answer` is called.
        tab.run("() => { navigator.clipboard.writeText = () => new Promise((...ends) => window.ends = ends) }")
        play(tab, MIXED_CALLS)
        yield tab


def answer(tab, is_allowed):
    tab.run("is_allowed => is_allowed ? ends[0]() : ends[1](new DOMException('', 'NotAllowedError'))", is_allowed)
    tab.wait(1000)


def notice(tab):
    return " | ".join(tab.texts(".toast"))


def copied_notice_leaves_the_keypad_free():
    with open_summary(375, 667) as tab:
        tab.tap("Challenge a friend")
        answer(tab, True)
        assert notice(tab).startswith(COPIED), notice(tab)
        tab.tap("New shift")
        assert notice(tab) == "", notice(tab)
        wait_for_shelves(tab)
        tab.wait(500)
        tab.tap("Shelf A")
        assert tab.texts("h2") == ["Which will A meet?"]


def refusal_stays_on_the_summary_and_only_there():
    with open_summary(390, 800) as tab:
        tab.tap("Challenge a friend")
        answer(tab, False)
        tab.wait(60_000)
        assert notice(tab).startswith(REFUSED), notice(tab)
        tab.tap("Replay 1")
        assert notice(tab) == "", notice(tab)
        tab.wait(1000)
        tab.tap("Back to the summary")
        tab.wait(1000)
        assert tab.boxes(".summary") and notice(tab) == "", notice(tab)

        tab.tap("Challenge a friend")
        answer(tab, False)
        assert notice(tab).startswith(REFUSED), notice(tab)
        tab.tap("New shift")
        call(tab, "")
        assert notice(tab) == "", notice(tab)
        tab.tap("Next scene")
        assert tab.texts(".announcement strong") == ["Scene 2"]


def shown(tab, selector):
    """The lines of text that each match has on the screen."""
    return tab.run("it => [...document.querySelectorAll(it)].flatMap(it => it.innerText.split('\\n'))", selector)


def use(tab, label, way):
    if way == "a finger":
        tab.tap(label)
    else:
        tab.tab_to(label)
        tab.press("Enter")


def challenge_words(tab, is_allowed):
    return COPIED if is_allowed else REFUSED + tab.run("() => `://${location.host}/?shift=7`")


def challenge_by_keyboard(tab, is_allowed):
    """This ends a second after the notice appears."""
    use(tab, "Challenge a friend", "a key")
    answer(tab, is_allowed)


def copied_notice_names_no_key_and_goes_by_itself():
    with open_summary(1280, 800) as tab:
        challenge_by_keyboard(tab, True)
        assert shown(tab, ".toast") == [COPIED, "×"], shown(tab, ".toast")
        tab.wait(3000)
        assert shown(tab, ".toast") == [COPIED, "×"], shown(tab, ".toast")
        tab.wait(2000)
        assert notice(tab) == "", notice(tab)


def refusal_names_no_key_and_closes_by_keyboard():
    with open_summary(1280, 800) as tab:
        words = challenge_words(tab, False)
        challenge_by_keyboard(tab, False)
        assert shown(tab, ".toast") == [words, "×"], shown(tab, ".toast")
        use(tab, "Dismiss", "a key")
        assert notice(tab) == "", notice(tab)

        for _ in range(2):
            challenge_by_keyboard(tab, False)
        assert shown(tab, ".toast") == [words, "×"], shown(tab, ".toast")
        use(tab, "New shift", "a key")
        assert tab.boxes(".play") and notice(tab) == "", notice(tab)


def notice_faults(tab, selector, words, button, closed_by):
    """What's wrong with a notice, which should have its words and one button that closes it."""
    if not tab.run("it => !!document.querySelector(it).closest('[aria-live=polite], [role=alert]')", selector):
        yield "isn't announced"
    if shown(tab, selector) != [words, button]:
        yield f"shows {shown(tab, selector)[1:]} after its words"
    if [it for it in tab.spoken(selector) if it != button] != [words, "Dismiss button"]:
        yield f"reads as {tab.spoken(selector)[1:]} after its words"
    use(tab, "Dismiss", closed_by)
    if tab.boxes(selector):
        yield f"isn't closed by {closed_by}"


def each_notice_offers_only_a_way_to_close_it():
    ways, faults = [*itertools.product(["a finger", "a key"], repeat=2)], []
    with open_summary(390, 800) as tab:
        for is_allowed, (raised_by, closed_by) in itertools.product([True, False], ways):
            use(tab, "Challenge a friend", raised_by)
            answer(tab, is_allowed)
            for fault in notice_faults(tab, ".toast", challenge_words(tab, is_allowed), "×", closed_by):
                faults.append(f"{'copied' if is_allowed else 'refused'}, by {raised_by}: it {fault}")

    # Once this notice has been dismissed, it doesn't come again in that tab.
    for raised_by, closed_by in ways:
        with open_tab("/", 390, 800) as tab:
            tab.fill_storage()
            use(tab, "Sound", raised_by)
            tab.wait_for(".notices")
            for fault in notice_faults(tab, ".notices > *", UNSAVED, "Dismiss", closed_by):
                faults.append(f"not saved, by {raised_by}: it {fault}")
    assert faults == [], "\n".join(faults)


def expect_nothing_covers(tab):
    """Whatever is on top, at points all over a scene's or a replay's screen, is part of it."""
    covers = tab.run("""() => {
      const screen = document.querySelector(".screen"), box = screen.getBoundingClientRect(), found = new Set()
      for (let y = Math.max(box.top, 0) + 1; y < Math.min(box.bottom, innerHeight) - 1; y += 16)
        for (let x = box.left + 1; x < box.right - 1; x += 16) {
          const top = document.elementFromPoint(x, y)
          if (!screen.contains(top)) found.add(top.textContent)
        }
      return [...found]
    }""")
    assert covers == [], covers


def come_back(tab):
    if tab.boxes(".play"):
        play(tab, ["AB"] * 9)
    else:
        tab.click("Back")


def no_way_out_takes_a_notice_along(way_out):
    with open_summary(375, 667) as tab:
        for is_allowed, answer_at in itertools.product([True, False], ["before", "away", "back"]):
            # A drill ends on its own screen, so a shift has to be played again.
            if not tab.boxes(".blind-spots"):
                tab.click("New shift")
                come_back(tab)

            tab.click("Challenge a friend")
            if answer_at == "before":
                answer(tab, is_allowed)
                assert notice(tab).startswith(COPIED if is_allowed else REFUSED), notice(tab)
            tab.click(way_out)
            if answer_at == "away":
                answer(tab, is_allowed)
            if tab.boxes(".screen"):
                expect_nothing_covers(tab)
            assert notice(tab) == "", (way_out, answer_at, notice(tab))

            come_back(tab)
            if answer_at == "back":
                answer(tab, is_allowed)
            assert tab.boxes(".summary") and notice(tab) == "", (way_out, answer_at, notice(tab))


def a_failed_save_is_told_without_covering_anything(width, height):
    with begin(width, height) as tab:
        tab.fill_storage()
        for letters in MIXED_CALLS:
            wait_for_shelves(tab)
            expect_nothing_covers(tab)
            [floor] = tab.boxes(".floor")
            assert 0 <= floor["top"] and floor["bottom"] <= height, floor
            call(tab, letters)
            expect_nothing_covers(tab)
            expect_failure_shows(tab, height)
            move_on(tab)

        expect_failure_shows(tab, height)


def expect_failure_shows(tab, height):
    [text], [box] = tab.texts("[role=alert]:not(:empty)"), tab.boxes("[role=alert]:not(:empty)")
    assert "couldn't be saved" in text and 0 <= box["top"] and box["bottom"] <= height, (text, box)


copied_notice_leaves_the_keypad_free()
refusal_stays_on_the_summary_and_only_there()
copied_notice_names_no_key_and_goes_by_itself()
refusal_names_no_key_and_closes_by_keyboard()
each_notice_offers_only_a_way_to_close_it()
for way_out in ["Replay 1", "Drills", "Drill ", "New shift"]:
    no_way_out_takes_a_notice_along(way_out)
for window in [(375, 667), (740, 300), (1280, 800)]:
    a_failed_save_is_told_without_covering_anything(*window)
