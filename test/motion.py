#!/usr/bin/env python3
"""On day 12 the rain falls, the near reeds sway and the clouds drift, unless motion is to be reduced."""
from support.page import open_page

# Each part, and the property that moves it.
MOVERS = {".rain": "stroke-dashoffset", ".reeds.near .swaying": "transform", ".clouds": "translate"}

# Whether every one of these parts changes within a few frames.
MOVES = """async (selector, property) => {
  const read = element => getComputedStyle(element).getPropertyValue(property)
  const parts = [...document.querySelectorAll(selector)], moved = new Set(), before = parts.map(read)
  for (const deadline = Date.now() + 10000; moved.size < parts.length && Date.now() < deadline; ) {
    await new Promise(requestAnimationFrame)
    parts.forEach((part, i) => read(part) != before[i] && moved.add(part))
  }
  return parts.length > 0 && moved.size == parts.length
}"""

with open_page() as page:
    page.open_after("wwd")
    assert page.texts("h1") == ["Three days of rain"]
    for selector, property in MOVERS.items():
        assert page.run(MOVES, selector, property), f"{selector} is still."

    page.emulate(motion="reduce")
    page.open_after("wwd")
    assert page.run("() => document.getAnimations().length") == 0, "Something moves with reduced motion."
