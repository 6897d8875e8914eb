#!/usr/bin/env python3
"""Dialogs are on the page's own paper, and in a large window "Words you took" hides no suggestion."""
from support.page import open_page

LARGE_WINDOWS = [(1280, 800), (1280, 1600), (1920, 1080), (3440, 1440)]
WORDS_TAKEN, START_OVER = ".toolbar > button", "[aria-label='Start over']"

READ_STYLE = """(selector, property, pseudo) =>
  getComputedStyle(document.querySelector(selector), pseudo).getPropertyValue(property)"""

READ_BOXES = "it => [...document.querySelectorAll(it)].map(e => e.getBoundingClientRect().toJSON())"


def style(page, selector, property, pseudo=None):
    return page.run(READ_STYLE, selector, property, pseudo)


def check_suggestions(page, letters):
    page.open_after(letters)
    page.click(WORDS_TAKEN, until="dialog[open]")
    for width, height in LARGE_WINDOWS:
        page.resize(width, height)
        where = f"At {width} by {height}, after {letters!r},"
        [sheet] = page.run(READ_BOXES, "dialog")
        for box in page.run(READ_BOXES, "#choose-dare, #choose-wait"):
            assert box["left"] >= sheet["right"] or box["right"] <= sheet["left"], f"{where} the list covers a suggestion."
            assert box["top"] >= 0 and box["bottom"] <= height and box["right"] <= width, f"{where} a suggestion is cut off."
        veil = [style(page, "dialog", it, "::backdrop") for it in ["background-color", "backdrop-filter"]]
        assert veil == ["rgba(0, 0, 0, 0)", "none"], f"{where} the suggestions are veiled by {veil}."


def check_paper(page, button):
    page.open_after("wwwwwwwww")
    page.click(button, until="dialog[open]")
    for property in ["background-color", "color"]:
        seen, wanted = style(page, "dialog", property), style(page, "body", property)
        assert seen == wanted, f"The dialog of {button} has the {property} {seen}, not {wanted}."


with open_page() as page:
    for scheme in ["light", "dark"]:
        wishes = {"prefers-color-scheme": scheme, "prefers-reduced-motion": "reduce"}
        page.call("Emulation.setEmulatedMedia", features=[{"name": k, "value": v} for k, v in wishes.items()])
        for button in [WORDS_TAKEN, START_OVER]:
            check_paper(page, button)
        for day in range(13):
            check_suggestions(page, "w" * day)

    # An answer to the dare pushes the wait down.
    for day in range(3, 13):
        check_suggestions(page, "wwd".ljust(day, "w") + "D")
