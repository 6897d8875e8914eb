"""Whether things on the page can be seen."""
import time

# Whether each of these is what's seen at the middle of all four of its edges.
ARE_IN_SIGHT = """selector => [...document.querySelectorAll(selector)].map(element => {
  const { left, right, top, bottom } = element.getBoundingClientRect()
  const x = (left + right) / 2, y = (top + bottom) / 2
  const edges = [[left + 1, y], [right - 1, y], [x, top + 1], [x, bottom - 1]]
  return edges.every(point => element.contains(document.elementFromPoint(...point)))
})"""


def is_in_sight(page, selector, count=1):
    """Whether there are just this many, and nothing hides or cuts off any of them."""
    return page.run(ARE_IN_SIGHT, selector) == [True] * count


def comes_into_sight(page, selector):
    """Scrolling takes a moment, so this waits for it."""
    deadline = time.monotonic() + 10
    while not is_in_sight(page, selector):
        if time.monotonic() > deadline:
            return False
        page.run("() => new Promise(requestAnimationFrame)")
    return True


def scrolls_sideways(page, selector):
    return page.run("it => { const e = document.querySelector(it); return e.scrollWidth > e.clientWidth }", selector)
