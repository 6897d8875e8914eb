#!/usr/bin/env python3
"""In a window of any shape, a picture's edge cuts off nobody, and nothing is stretched.

It finds where everyone is in each picture, and which part of the drawing each window shows. Both are
in the drawing's own units, so every picture can be tried against every window.
"""
import itertools

from support.page import open_page
from support.story import ENDINGS, every_picture, every_screen

# A window has any of these for its width, and any for its height.
SIDES = [320, 375, 390, 568, 640, 667, 768, 844, 912, 1024, 1280, 1368, 1800, 2160, 3840]

# What mustn't be cut off, and how far beyond that shape it reaches, in the figure's own units. The
# head of a warbler or of the crow has no shape of its own, so it's whatever is near the eye.
SUBJECTS = {
    ".cuckoo g:has(> circle.back)": 3,
    ".warbler:not(.pip) .pupil": 27,
    ".crow .iris": 64,
    ".pip": 2,
    ".egg": 0,
    ".snail": 1,
    ".caterpillar": 19,
    ".murmur text": 0,
}

TOOLS = """
  const stage = document.querySelector(".stage"), inward = stage.getScreenCTM().inverse()
  const place = (element, reach = 0) => {
    const box = element.getBoundingClientRect()
    const from = new DOMPoint(box.left - reach, box.top - reach).matrixTransform(inward)
    const to = new DOMPoint(box.right + reach, box.bottom + reach).matrixTransform(inward)
    return [from.x, from.y, to.x, to.y]
  }
"""

FIND_SUBJECTS = "subjects => {" + TOOLS + """
  return Object.entries(subjects).flatMap(([selector, reach]) => [...stage.querySelectorAll(selector)].map(part => {
    const { a, b } = part.getScreenCTM()
    return [selector, place(part, reach * Math.hypot(a, b))]
  }))
}"""

READ_FRAME = "() => {" + TOOLS + """
  const [plate, text] = [".plate", ".leaf"].map(it => document.querySelector(it).getBoundingClientRect())
  return {
    edges: [place(stage), place(stage.parentNode)],
    scenery: place(stage.querySelector("rect")),
    stretch: inward.a / inward.d,
    side: plate.right <= text.left ? "beside" : plate.bottom <= text.top ? "on top" : "overlapping",
  }
}"""


def holds(outer, inner):
    (left, top, right, bottom), slack = outer, 0.1
    return all(left - slack <= x <= right + slack for x in inner[::2]) and all(
        top - slack <= y <= bottom + slack for y in inner[1::2]
    )


def every_frame(page):
    """Yields a name for each window, and the frame that it gives the picture that's open."""
    for percent in [200, 100]:
        page.set_text_size(percent)
        for width, height in itertools.product(SIDES, SIDES):
            page.resize(width, height)
            yield f"{width} by {height} at {percent}%", page.run(READ_FRAME)


with open_page() as page:
    page.emulate(motion="reduce")
    page.resize(1280, 800)
    screens = every_screen(page, every_picture(), ENDINGS)
    subjects = [(screen, *it) for screen in screens for it in page.run(FIND_SUBJECTS, SUBJECTS)]
    assert {selector for _, selector, _ in subjects} == set(SUBJECTS), "Something is never drawn."

    # The ending always has a scroll bar, and the cover has one only where it's short of room.
    frames = {f"{window}, at the ending": frame for window, frame in every_frame(page)}
    page.open_at(None)
    frames.update(every_frame(page))

faults = []
for window, frame in frames.items():
    assert abs(frame["stretch"] - 1) < 0.001, f"In {window}, the picture is stretched."
    assert holds(frame["scenery"], frame["edges"][0]), f"In {window}, the scenery doesn't fill the picture."
    cut = [(screen, who) for screen, who, box in subjects if not all(holds(it, box) for it in frame["edges"])]
    if cut:
        faults.append(f"{window} cuts off {len(cut)}, such as {cut[0][1]} in {cut[0][0]}.")
assert not faults, f"{len(faults)} of {len(frames)} windows cut someone off:\n" + "\n".join(faults[:20])

assert frames["1280 by 768 at 100%"]["side"] == "beside", "A laptop has the picture beside the text."
assert frames["375 by 667 at 100%"]["side"] == "on top", "An upright phone has the picture on top."
