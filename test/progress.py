#!/usr/bin/env python3
"""The toolbar's row of eggs shows how many choices have been made, in forced colors too.

It looks at pixels, because forced colors change what's painted.
"""
import itertools

from support.page import open_page

# An egg is filled in if its middle stands out from the paper beside the row.
READ_EGGS = """async png => {
  const picture = await createImageBitmap(new Blob([Uint8Array.from(atob(png), it => it.charCodeAt(0))]))
  const pen = new OffscreenCanvas(picture.width, picture.height).getContext("2d")
  pen.drawImage(picture, 0, 0)
  const lightness = (x, y) => pen.getImageData(x, y, 1, 1).data[1]
  const eggs = [...document.querySelectorAll(".progress span")].map(it => it.getBoundingClientRect())
  const paper = lightness(eggs[0].left - 4, eggs[0].top)
  return eggs.map(({ x, y, width, height }) => {
    const difference = Math.abs(lightness(x + width / 2, y + height / 2) - paper)
    return difference > 100 ? "●" : difference < 10 ? "○" : "?"
  }).join("")
}"""


def read_eggs(page, scheme, forced):
    page.emulate(scheme=scheme, forced_colors=forced, motion="reduce")
    return page.run(READ_EGGS, page.call("Page.captureScreenshot")["data"])


with open_page() as page:
    page.resize(375, 667)
    page.open_after("wwdwDww")
    for scheme in ["light", "dark"]:
        eggs = read_eggs(page, scheme, forced="active")
        assert eggs == "●●●●●●○○○○○○○", f"On day 29, in {scheme} forced colors, the eggs are {eggs}."

    faults = []
    for done in range(14):
        page.open_after("w" * done)
        for scheme, forced in itertools.product(["light", "dark"], ["none", "active"]):
            eggs = read_eggs(page, scheme, forced)
            if eggs != "●" * done + "○" * (13 - done):
                faults.append(f"After {done} choices, in {scheme} with forced colors {forced}, the eggs are {eggs}.")
    assert not faults, f"{len(faults)} rows are wrong:\n" + "\n".join(faults)
