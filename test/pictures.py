#!/usr/bin/env python3
"""Measures the birds in every day's pictures, as Chromium draws them, against what the story says."""
import re

from support.page import open_page
from support.story import DAYS, every_picture

LAPTOP, PHONE = (1280, 800), (390, 800)

# The deeds that end in the air. On day 88, waiting is only until first light.
FLIGHTS = [(22, "d"), (37, "d"), (52, "d"), (63, "d"), (76, "d"), (88, "d"), (88, "w")]

# Any food that's drawn has its name for a class. The berries of day 76 are scenery.
FOODS = ["grub", "gnat", "spider", "mayfly", "midge", "snail", "caterpillar", "greenfly", "moth"]
ANY_FOOD = f":is(.{', .'.join(FOODS)})"

# The days whose text has each grown warbler.
WARBLERS = {"mother": [1, 4, 8, 12, 29, 37, 52], "father": [4, 17, 22, 44], "stranger": [88]}

# Each measure is given these. A part is a shape, or a group of them.
TOOLS = """
  const all = selector => [...document.querySelectorAll(`.figures ${selector}`)]
  const shapes = part => [part, ...part.querySelectorAll("*")].filter(it => it.isPointInFill)

  // The browser's box leaves out the stroke.
  const around = part => {
    const { left, right, top, bottom } = part.getBoundingClientRect(), stroke = 8
    return { left: left - stroke, right: right + stroke, top: top - stroke, bottom: bottom + stroke }
  }
  const holds = (box, { x, y }) => box.left < x && x < box.right && box.top < y && y < box.bottom
  const grid = part => {
    const box = around(part), points = []
    for (let x = box.left; x < box.right; x += 2)
      for (let y = box.top; y < box.bottom; y += 2) points.push(new DOMPoint(x, y))
    return points
  }
  const painted = (part, points) => shapes(part).flatMap(shape => {
    const { fill, stroke } = getComputedStyle(shape)
    const box = around(shape), inward = shape.getScreenCTM().inverse()
    return points.filter(point => holds(box, point)).filter(point => {
      const local = point.matrixTransform(inward)
      return fill != "none" && shape.isPointInFill(local) || stroke != "none" && shape.isPointInStroke(local)
    })
  })
  const touches = (part, other) => painted(part, painted(other, grid(part))).length > 0
"""


def measure(page, expression):
    return page.run(f"food => {{ {TOOLS} return {expression} }}", ANY_FOOD)


def check_heads(page):
    """No bird overlaps a cuckoo's head, unless it's bringing food."""
    intruders = measure(page, """all(".cuckoo circle.back").flatMap(skull =>
      all(`:is(.cuckoo, .warbler, .crow):not(.mother:has(${food}))`)
        .filter(bird => !bird.contains(skull) && touches(skull.parentNode, bird))
        .map(bird => bird.getAttribute("class")))""")
    assert not intruders, f"A {intruders[0]} overlaps a cuckoo's head."


def check_feeding(page):
    """The food that the mother brings is in front of the reader's head, and she comes from that side."""
    # These are in the head's own units. Its beak points along x, and its skull has a radius of 26.
    places = measure(page, """all(".cuckoo:not(.reflection *) circle.back").flatMap(skull =>
      all(`.mother:has(${food}) :is(${food}, .pupil)`).map(part => {
        const { x, y, width, height } = part.getBoundingClientRect()
        return new DOMPoint(x + width / 2, y + height / 2).matrixTransform(skull.getScreenCTM().inverse()).toJSON()
      }))""")
    if places:
        food, eye = places
        assert eye["x"] > food["x"] > max(20, abs(food["y"])), "The reader's beak isn't turned to her."
    return bool(places)


def check_food(page):
    """Where the text names any food, no other is drawn. Food that the chosen deed names is drawn."""

    def named_in(selector):
        return {food for food in FOODS for text in page.texts(selector) if re.search(rf"\b{food}\b", text)}

    drawn = {food for food in FOODS if page.texts(f".figures .{food}")}
    told = named_in("h1, .telling, .settled strong, .outcome")
    assert not told or drawn <= told, f"The picture has {drawn - told}, but the text has {told}."
    assert named_in(".settled strong") <= drawn, f"The deed is about {named_in('.settled strong')}, which isn't drawn."


def check_wings(page, is_flight):
    """Both of the reader's wings are out just when they fly, or their deed is to beat or spread them."""
    is_told = any(re.search("(beat|spread) your wings", deed) for deed in page.texts(".settled strong"))
    wings = measure(page, 'all(".cuckoo:not(:is(.elder, .reflection, .far-off) *) .far-wing").length')
    assert wings == (is_flight or is_told), f"The reader's wings should be {'folded' if wings else 'out'}."


def check_footing(page, is_flight):
    """The reader is in the nest or has their feet on something, unless their deed was to fly."""
    [is_settled] = measure(page, """all(".cuckoo:not(:is(.elder, .reflection, .far-off) *)").map(me => {
      const feet = me.querySelector(".legs")
      if (!feet) return all(".nest-hollow").some(nest => touches(me, nest))
      return all(":is(.stem, .bark, .bank, .ragwort)").some(perch => touches(feet, perch))
    })""")
    assert is_settled != is_flight, f"The reader should{'' if is_flight else ' not'} be in the air."


def check_pip(page, day, was_kept):
    """Pip can be seen whenever the page speaks of her, and never if her egg was thrown out."""
    drawn = measure(page, 'all(".pip").length')
    assert drawn <= was_kept, "There is one Pip too many."

    # On day 88 it's only someone who sneezes like her.
    if day == 88 or "Pip" not in page.texts(".passage")[0]:
        return
    assert drawn, "The text has Pip, but the picture doesn't."
    for window in [PHONE, LAPTOP]:
        page.resize(*window)
        shown = measure(page, """all(".pip").map(pip => {
          const points = painted(pip, grid(pip))
          return points.filter(({ x, y }) => pip.contains(document.elementFromPoint(x, y))).length / points.length
        })[0]""")

        # Up to day 17 she's partly down in the nest.
        assert shown > (0.25 if day <= 17 else 0.95), f"Only {shown:.0%} of Pip shows at {window}."


def check_tails(page, day, lay_flat):
    """Each warbler is one that the day's text has, and none loses a tail but the mother, to the crow."""
    # A warbler's reach is how far it goes back from its feet, or from its middle if it's flying.
    warblers = measure(page, """all(".warbler:not(.pip, .tits *)").map(bird =>
      [bird.classList[1] ?? "stranger", -bird.getBBox().x])""")
    for who, reach in warblers:
        assert day in WARBLERS[who], f"The text has no {who}."
        if who == "mother" and lay_flat:
            assert reach < 42, "The mother's tail should be short."
        else:
            assert reach > 60, f"The {who}'s tail should be whole."


with open_page() as page:
    page.emulate(motion="reduce")
    page.resize(*LAPTOP)
    faults, meals = [], set()
    for letters, is_outcome in every_picture():
        page.open_after(letters, is_lingering=is_outcome)
        day = DAYS[len(letters) - is_outcome]
        is_flight = is_outcome and (day, letters[-1]) in FLIGHTS
        try:
            check_heads(page)
            if not is_flight and check_feeding(page):
                meals.add(day)
            check_food(page)
            check_wings(page, is_flight)
            check_footing(page, is_flight)
            check_pip(page, day, was_kept=letters.startswith("w"))
            check_tails(page, day, lay_flat=letters[2:3] == "w")
        except AssertionError as fault:
            faults.append(f"Day {day}, after {letters}: {fault}")
    assert not faults, "\n".join(faults)
    assert meals == {1, 4, 29, 37, 52}, f"The reader is fed on days {meals}."
