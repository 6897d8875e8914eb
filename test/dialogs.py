#!/usr/bin/env python3
"""Dialogs are on the page's own paper, and in a large window "Words you took" hides no suggestion.

However long that list is, its last phrase and "Close" can be reached.
"""
from support.page import CLOSE, open_page
from support.sight import comes_into_sight, scrolls_sideways
from support.story import CUCKOOS_WITH_PIP, MOST_WORDS

LARGE_WINDOWS = [(1280, 800), (1280, 1600), (1920, 1080), (3440, 1440)]

# Each is a life, and how many phrases it took.
LONG_LISTS = [(CUCKOOS_WITH_PIP, 15), (MOST_WORDS, 24)]
LAPTOP_AND_PHONES = [(1280, 800), (375, 667), (320, 480)]

READ_STYLE = """(selector, property, pseudo) =>
  getComputedStyle(document.querySelector(selector), pseudo).getPropertyValue(property)"""

READ_BOXES = "it => [...document.querySelectorAll(it)].map(e => e.getBoundingClientRect().toJSON())"


def style(page, selector, property, pseudo=None):
    return page.run(READ_STYLE, selector, property, pseudo)


def check_suggestions(page, letters):
    page.open_after(letters)
    page.open_words_taken()
    for width, height in LARGE_WINDOWS:
        page.resize(width, height)
        where = f"At {width} by {height}, after {letters!r},"
        [sheet] = page.run(READ_BOXES, "dialog")
        for box in page.run(READ_BOXES, "#choose-dare, #choose-wait"):
            assert box["left"] >= sheet["right"] or box["right"] <= sheet["left"], f"{where} the list covers a suggestion."
            assert box["top"] >= 0 and box["bottom"] <= height and box["right"] <= width, f"{where} a suggestion is cut off."
        veil = [style(page, "dialog", it, "::backdrop") for it in ["background-color", "backdrop-filter"]]
        assert veil == ["rgba(0, 0, 0, 0)", "none"], f"{where} the suggestions are veiled by {veil}."


def check_paper(page, name, open_dialog):
    page.open_after("wwwwwwwww")
    open_dialog()
    for property in ["background-color", "color"]:
        seen, wanted = style(page, "dialog", property), style(page, "body", property)
        assert seen == wanted, f"{name} has the {property} {seen}, not {wanted}."


def press(page, key, code, text=""):
    for kind in ["keyDown", "keyUp"]:
        page.call("Input.dispatchKeyEvent", type=kind, key=key, windowsVirtualKeyCode=code, text=text)


def check_reach(page, letters, size, width, height, by_keys):
    where = f"At {width} by {height}, after {letters!r}, by {'keys' if by_keys else 'mouse'},"
    page.resize(width, height)
    page.open_words_taken()
    assert len(page.texts("dialog li")) == size
    assert not scrolls_sideways(page, "dialog"), f"{where} the list is too wide."
    assert comes_into_sight(page, "dialog li:first-child")
    if by_keys:
        press(page, "End", 35)
    else:
        page.call("Input.dispatchMouseEvent", type="mouseWheel", x=100, y=300, deltaX=0, deltaY=5000)
    for selector in ["dialog li:last-child", CLOSE]:
        assert comes_into_sight(page, selector), f"{where} {selector} is out of sight."
    if by_keys:
        press(page, "Enter", 13, text="\r")
    else:
        [box] = page.run(READ_BOXES, CLOSE)
        middle = {"x": box["x"] + box["width"] / 2, "y": box["y"] + box["height"] / 2}
        for kind in ["mousePressed", "mouseReleased"]:
            page.call("Input.dispatchMouseEvent", type=kind, button="left", clickCount=1, **middle)
    page.wait_for("body:not(:has(dialog))")


with open_page() as page:
    for scheme in ["light", "dark"]:
        page.emulate(scheme=scheme, motion="reduce")
        check_paper(page, "The list", page.open_words_taken)
        check_paper(page, "The question about starting over", page.ask_to_start_over)
        for day in range(13):
            check_suggestions(page, "w" * day)

    # An answer to the dare pushes the wait down.
    for day in range(3, 13):
        check_suggestions(page, "wwd".ljust(day, "w") + "D")

    for letters, size in LONG_LISTS:
        page.open_after(letters)
        page.guess()
        for width, height in LAPTOP_AND_PHONES:
            for by_keys in [True, False]:
                check_reach(page, letters, size, width, height, by_keys)
