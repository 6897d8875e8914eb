#!/usr/bin/env python3
"""The reprint's last button asks the browser to print, and the paper has the life without the controls."""
from support.page import open_page
from support.story import CUCKOOS_WITH_PIP, DAYS

PRINT = "#reprint footer button:last-child"
PRINTED = [".stage", ".tally", ".clutch > svg", *(f"#day-{day}" for day in DAYS)]
CONTROLS = ["Words you took", "Start over", "See who said what", "Hatch again", "Print this life"]

IS_DRAWN = """selector => {
  const element = document.querySelector(selector), { width, height } = element.getBoundingClientRect()
  return element.checkVisibility({ visibilityProperty: true }) && width > 0 && height > 0
}"""

# The name of each button that's drawn.
READ_CONTROLS = """() => [...document.querySelectorAll("button, .button")]
  .filter(control => control.checkVisibility())
  .map(control => control.ariaLabel ?? control.textContent.trim())"""

with open_page() as page:
    page.open_after(CUCKOOS_WITH_PIP)
    page.guess()
    assert page.run(READ_CONTROLS) == CONTROLS and page.run(IS_DRAWN, ".toolbar")

    page.run("() => { window.requests = 0; window.print = () => { requests += 1 } }")
    page.click(PRINT, until="#reprint")
    page.emulate(media="print")
    for selector in PRINTED:
        assert page.run(IS_DRAWN, selector), f"{selector} isn't on the paper."
    assert not page.run(IS_DRAWN, ".toolbar"), "The toolbar is on the paper."
    assert page.run(READ_CONTROLS) == [], f"The paper has {page.run(READ_CONTROLS)}."
    assert page.run("() => requests") == 1, "The browser should be asked to print just once."
