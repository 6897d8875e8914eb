#!/usr/bin/env python3
"""With the browser's text at up to 200%, everything fits a window that's 375 or more wide."""
from support.page import open_page

WORDS_TAKEN, CLOSE = ".toolbar > button", "[aria-label=Close]"

SCROLLS_SIDEWAYS = "it => { const e = document.querySelector(it); return e.scrollWidth > e.clientWidth }"

# Whether each of these is what's seen at the middle of all four of its edges.
IS_IN_SIGHT = """selector => [...document.querySelectorAll(selector)].map(element => {
  const { left, right, top, bottom } = element.getBoundingClientRect()
  const x = (left + right) / 2, y = (top + bottom) / 2
  const edges = [[left + 1, y], [right - 1, y], [x, top + 1], [x, bottom - 1]]
  return edges.every(point => element.contains(document.elementFromPoint(...point)))
})"""


def scroll_to(page, selector):
    page.run("it => document.querySelector(it).scrollIntoView({ block: 'end', inline: 'start' })", selector)


def check_day_29(page, percent):
    page.resize(375, 667)
    page.set_text_size(percent)
    page.open_after("wwdwDww")
    assert page.texts("h1") == ["The forbidden caterpillar"]
    assert not page.run(SCROLLS_SIDEWAYS, "html"), f"At {percent}%, the page scrolls sideways."
    assert page.run(IS_IN_SIGHT, ".toolbar > button") == [True] * 2, f"At {percent}%, a button is cut off."
    assert page.run(IS_IN_SIGHT, ".progress span") == [True] * 13, f"At {percent}%, an egg is covered."

    page.click(WORDS_TAKEN, until="dialog[open]")
    assert not page.run(SCROLLS_SIDEWAYS, "dialog"), f"At {percent}%, the list scrolls sideways."
    assert page.run(IS_IN_SIGHT, CLOSE) == [True], f"At {percent}%, Close is cut off at the list's start."
    assert page.texts("li:first-child :is(q, q + small)") == ["Dear heart", "3 times"]
    scroll_to(page, "li:first-child")
    assert page.run(IS_IN_SIGHT, "li:first-child q + small") == [True], f"At {percent}%, a count is cut off."
    scroll_to(page, "li:last-child")
    assert page.run(IS_IN_SIGHT, CLOSE) == [True], f"At {percent}%, Close is cut off at the list's end."


with open_page() as page:
    page.call("Emulation.setEmulatedMedia", features=[{"name": "prefers-reduced-motion", "value": "reduce"}])
    for percent in [100, 150, 200]:
        check_day_29(page, percent)
