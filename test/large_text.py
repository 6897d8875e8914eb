#!/usr/bin/env python3
"""With the browser's text at up to 200%, everything fits a window that's 375 or more wide.

On every screen and in every dialog, nothing scrolls sideways, and no words, buttons or marks are cut
off, leave their box or overlap.
"""
from support.misfits import find_misfits
from support.page import BOOKMARK_KEY, CLOSE, GO_ON, open_page
from support.sight import is_in_sight, scrolls_sideways
from support.story import ENDINGS, FULL_OF_DOUBTS, MOST_WORDS, every_passage, every_screen

# Each is a text size, a width and a height. The last three are the narrowest that have two columns.
SETTINGS = [(percent, 375, 667) for percent in [100, 125, 150, 175, 200]]
SETTINGS += [(200, 480, 800), (200, 667, 375), (200, 768, 1024), (200, 1920, 1080)]
SETTINGS += [(100, 576, 400), (150, 864, 500), (200, 1152, 700)]
TOUCH_SETTINGS = [(150, 375, 667), (200, 375, 667), (200, 568, 320)]

SCROLL_ALL = "y => document.querySelectorAll('html, dialog').forEach(it => it.scrollTo(0, y))"


def scroll_to(page, selector):
    page.run("it => document.querySelector(it).scrollIntoView({ block: 'end', inline: 'start' })", selector)


def check_day_29(page, percent):
    page.resize(375, 667)
    page.set_text_size(percent)
    page.open_after("wwdwDww")
    assert page.texts("h1") == ["The forbidden caterpillar"]
    assert not scrolls_sideways(page, "html"), f"At {percent}%, the page scrolls sideways."
    assert is_in_sight(page, ".toolbar button", count=2), f"At {percent}%, a button is cut off."
    assert is_in_sight(page, ".progress span", count=13), f"At {percent}%, an egg is covered."

    page.open_words_taken()
    assert not scrolls_sideways(page, "dialog"), f"At {percent}%, the list scrolls sideways."
    assert is_in_sight(page, CLOSE), f"At {percent}%, Close is cut off at the list's start."
    assert page.texts("li:first-child :is(q, q + small)") == ["Dear heart", "3 times"]
    scroll_to(page, "li:first-child")
    assert is_in_sight(page, "li:first-child q + small"), f"At {percent}%, a count is cut off."
    scroll_to(page, "li:last-child")
    assert is_in_sight(page, CLOSE), f"At {percent}%, Close is cut off at the list's end."


def misfits(page):
    page.run(SCROLL_ALL, 0)
    yield from find_misfits(page)


def close_out_of_reach(page):
    page.run(SCROLL_ALL, 1e6)
    if not is_in_sight(page, CLOSE):
        yield "Close is cut off at the list's end"


def go_on_out_of_reach(page):
    page.run("it => document.querySelector(it).scrollIntoView()", GO_ON)
    if not is_in_sight(page, GO_ON):
        yield "Go on can't be scrolled clear of it"


def screens_to_measure(page):
    """Opens each screen, dialog and notice in turn, and yields its name and the faults to look for."""
    for screen in every_screen(page, every_passage(), ENDINGS + [FULL_OF_DOUBTS]):
        yield screen, [misfits]

    # Between them, these lists have no phrase, struck phrases and the most phrases.
    for letters in ["", "wwdwDww", MOST_WORDS]:
        page.open_after(letters)
        page.open_words_taken()
        yield f"the words taken after {letters!r}", [misfits, close_out_of_reach]

    page.open_after("w")
    page.ask_to_start_over()
    yield "the question about starting over", [misfits]
    page.run("(key, text) => localStorage.setItem(key, text)", BOOKMARK_KEY, '{"seed": 2}')
    page.click("dialog .danger", until=".toasts > *")
    yield "the notice that another tab has moved on", [misfits]
    page.open_after("w")
    page.run("() => { Storage.prototype.setItem = () => { throw Error('It is full.') } }")
    page.click("#choose-wait", until="[role=alert]")
    yield "the notice that it couldn't save", [misfits, go_on_out_of_reach]


def check_every_screen(page, settings):
    faults = {}
    for screen, finders in screens_to_measure(page):
        # The picture takes no part in the layout, and drawing it at each size is slow.
        page.run("() => document.querySelector('.stage').style.display = 'none'")
        for percent, width, height in settings:
            page.set_text_size(percent)
            page.resize(width, height)
            for find in finders:
                for fault in find(page):
                    faults.setdefault(fault, f"At {percent}% in {width} by {height}, in {screen}, {fault}.")
    assert not faults, f"There are {len(faults)} faults:\n" + "\n".join(list(faults.values())[:40])


# With a mouse, each suggestion also shows its key, and so has less room for its words.
with open_page(has_mouse=True) as page:
    page.emulate(motion="reduce")
    for percent in [100, 150, 200]:
        check_day_29(page, percent)
    assert page.run("() => document.querySelector('.key').checkVisibility()")
    check_every_screen(page, SETTINGS)

    # For a finger, the buttons are larger.
    page.call("Emulation.setTouchEmulationEnabled", enabled=True)
    check_every_screen(page, TOUCH_SETTINGS)
