#!/usr/bin/env python3
"""Blood is painted red and Reed blue-green, wherever they appear: by day, by night and on paper.

It reads the colors that the browser works out. Which voice is expected comes from the sides written
out below, and never from a class on the page.
"""
from support.page import open_page
from support.story import CUCKOOS_WITH_PIP, WARBLERS_WITHOUT_PIP

# With seed 1, these are the voices that urge each day's dare and its wait.
DARERS = "BBRBBRRBRRBRB"
WAITERS = "RRBRRBBRBBRBR"
RIVAL = {"B": "R", "R": "B"}

# In the first life Blood borrows and wins, and in the second Reed does.
LIVES = [(CUCKOOS_WITH_PIP, "B"), (WARBLERS_WITHOUT_PIP, "R")]

# On day 12: the doubt, the doubted suggestion's author, and whether it had borrowed.
DOUBTS = [("wwdD", "B", True), ("wwdW", "R", False), ("ddwW", "R", True), ("ddwD", "B", False)]

# A canvas turns any kind of CSS color into red, green, blue and opacity.
READ_COLORS = """(selector, property) => [...document.querySelectorAll(selector)].map(element => {
  const pen = new OffscreenCanvas(1, 1).getContext("2d", { willReadFrequently: true })
  pen.fillStyle = getComputedStyle(element).getPropertyValue(property)
  pen.fillRect(0, 0, 1, 1)
  return [...pen.getImageData(0, 0, 1, 1).data]
})"""


def voice_of(color, plain):
    """Whose color this is, by how it differs from an untinted slip's. A faint one is nobody's."""
    red, green, blue, _ = (ours - theirs for ours, theirs in zip(color, plain))
    is_opaque = color[3] == 255
    if is_opaque and red >= max(green, blue) + 6:
        return "B"
    if is_opaque and min(green, blue) >= red + 6:
        return "R"
    return "?"


def contrast(*colors):
    """WCAG's ratio, which should be 4.5 or more for small print."""

    def luminance(color):
        linear = [c / 255 / 12.92 if c <= 10 else ((c / 255 + 0.055) / 1.055) ** 2.4 for c in color[:3]]
        return 0.2126 * linear[0] + 0.7152 * linear[1] + 0.0722 * linear[2]

    darker, lighter = sorted(map(luminance, colors))
    return (lighter + 0.05) / (darker + 0.05)


def check_colors(page, setting):
    page.open_after("wwd")
    plain, _ = page.run(READ_COLORS, ".slip", "background-color")

    def count(selector):
        return len(page.texts(selector))

    def expect(selector, property, voices):
        colors = page.run(READ_COLORS, selector, property)
        seen = "".join(voice_of(color, plain) for color in colors)
        assert seen == voices, f"In {setting}, the {property} of {selector} is {seen}, not {voices}: {colors}"

    page.open_at(None)
    expect(".introductions > *", "background-color", "BR")
    expect(".introductions .name", "color", "BR")
    expect(".introductions .sample", "color", "BR")
    expect(".murmur text", "fill", "BR")

    for day in range(3):
        page.open_after("w" * day)
        expect(".slip", "background-color", DARERS[day] + WAITERS[day])
        expect(".slip .name", "color", DARERS[day] + WAITERS[day])
        page.choose("w")
        expect(".slip", "background-color", WAITERS[day])

    # In "Words you took", only the name has a color, and only where there is one.
    page.open_after("dwww")
    page.open_words_taken()
    names = "".join(name[0] for name in page.texts(".origin b"))
    assert sorted(names) == list("BBBBBBRRR") and count(".origin") > len(names), names
    expect(".origin b", "color", names)
    assert page.run(READ_COLORS, ".origin", "color") == page.run(READ_COLORS, "q + small", "color")
    [paper] = page.run(READ_COLORS, "dialog", "background-color")
    for ink in page.run(READ_COLORS, ".origin, .origin b", "color"):
        assert contrast(ink, paper) >= 4.5, f"In {setting}, small print in {ink} is too faint on {paper}."

    # Each voice is caught once and wronged once. The other suggestion is left as it was.
    for letters, author, is_caught in DOUBTS:
        doubted = letters[-1].lower()
        page.open_after(letters)
        expect(".slip", "background-color", author + "?" if doubted == "d" else "?" + author)
        expect(".slip .name, .finding", "color", author * 2)
        expect("mark", "color", RIVAL[author] * is_caught)
        if is_caught:
            page.choose(doubted)
            expect(".slip", "background-color", author)

    for letters, family in LIVES:
        page.open_after(letters)
        expect(".guess", "background-color", "BR")
        page.guess()
        expect("h1 em", "color", family)
        expect(".tally div:nth-child(-n + 2) dd", "color", "BR")
        expect(".clutch .name", "color", "BR")
        assert count("mark") == count(".specks") > 0

        for day, number in enumerate(page.texts(".clutch text")):
            for stance, place, author in [("d", "first", DARERS[day]), ("w", "last", WAITERS[day])]:
                slip = f"#day-{number} .slip:{place}-child"
                expect(slip, "background-color", author)
                expect(slip, "border-top-color", author)
                expect(f"{slip} .name", "color", author)
                borrowed = count(f"{slip} mark")
                expect(f"{slip} mark", "color", RIVAL[author] * borrowed)
                expect(f"{slip} mark", "text-decoration-color", RIVAL[author] * borrowed)

                which = ".followed" if letters[day] == stance else ":not(.followed)"
                egg = f"[href='#day-{number}'] .suggestion{which}"
                expect(f"{egg} .outline", "stroke", author)
                expect(f"{egg} .band:has(.specks) rect", "fill", RIVAL[author] * borrowed)
                expect(f"{egg} .band:not(:has(.specks)) rect", "fill", author * (3 - borrowed))
        assert day == 12


with open_page() as page:
    for media, scheme in [("screen", "light"), ("screen", "dark"), ("print", "light")]:
        page.emulate(media=media, scheme=scheme)
        check_colors(page, f"{scheme} {media}")
