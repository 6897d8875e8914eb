#!/usr/bin/env python3
"""Measures the birds in every day's pictures, as Chromium draws them, against what the story says."""
import itertools

from support.page import open_page

DAYS = [1, 4, 8, 12, 17, 22, 29, 37, 44, 52, 63, 76, 88]

# Each measure is given these. A part is a shape, or a group of them.
TOOLS = """
  const all = selector => [...document.querySelectorAll(`.figures ${selector}`)]
  const shapes = part => [part, ...part.querySelectorAll("*")].filter(it => it.isPointInFill)
  const grid = part => {
    const box = part.getBoundingClientRect(), points = []
    for (let x = box.left; x < box.right; x += 2)
      for (let y = box.top; y < box.bottom; y += 2) points.push(new DOMPoint(x, y))
    return points
  }
  const painted = (part, points) => shapes(part).flatMap(shape => {
    const { fill, stroke } = getComputedStyle(shape), inward = shape.getScreenCTM().inverse()
    const box = shape.getBoundingClientRect(), margin = 8
    return points.filter(({ x, y }) =>
      x > box.left - margin && x < box.right + margin && y > box.top - margin && y < box.bottom + margin
    ).filter(point => {
      const local = point.matrixTransform(inward)
      return fill != "none" && shape.isPointInFill(local) || stroke != "none" && shape.isPointInStroke(local)
    })
  })
  const touches = (part, other) => painted(part, painted(other, grid(part))).length > 0
"""


def measure(page, expression):
    return page.run(f"() => {{ {TOOLS} return {expression} }}")


def check_heads(page):
    """No bird overlaps a cuckoo's head, unless it's bringing food."""
    intruders = measure(page, """all(".cuckoo circle.back").flatMap(skull =>
      all(":is(.cuckoo, .warbler, .crow):not(:has(.grub))")
        .filter(bird => !bird.contains(skull) && touches(skull.parentNode, bird))
        .map(bird => bird.getAttribute("class")))""")
    assert not intruders, f"A {intruders[0]} overlaps a cuckoo's head."


def every_picture():
    """The picks so far, and whether it's their outcome, with each choice over the egg and the crow."""
    pictures = set()
    for egg, crow, day in itertools.product("dw", "dw", range(len(DAYS))):
        past = (egg + "w" + crow).ljust(len(DAYS), "w")[:day]
        pictures |= {(past, False), (past + "d", True), (past + "w", True)}
    return sorted(pictures)


with open_page() as page:
    page.call("Emulation.setEmulatedMedia", features=[{"name": "prefers-reduced-motion", "value": "reduce"}])
    page.resize(1280, 800)
    faults = []
    for letters, is_outcome in every_picture():
        page.open_after(letters, is_lingering=is_outcome)
        day = DAYS[len(letters) - is_outcome]
        try:
            check_heads(page)
        except AssertionError as fault:
            faults.append(f"Day {day}, after {letters}: {fault}")
    assert not faults, "\n".join(faults)
