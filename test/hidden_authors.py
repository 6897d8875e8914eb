#!/usr/bin/env python3
"""Until the ending, nothing but the phrases themselves can give an author away.

Several readers make the same picks in lives where the voices take different sides. With the phrases
blanked, they must all be sent the same markup, down to each label, attribute and line of the picture.
"""
import os
import pathlib
import re

from support.page import open_page

SEEDS = range(1, 9)

# Between them, these take both deeds of every day, and reach every picture of Pip as a fledgling
# and of the mother's short tail.
PICKS = ["wwdwwwwdwwddd", "ddwddddwddwww", "wwwwwdwwdwwdd"]

VOICES = pathlib.Path("site/src/rules/voices.stet").read_text(encoding="utf-8")
PHRASES = re.findall(r'\| :(?:blood|reed) +\| :\w+ +\| "(.+)"', VOICES)
assert PHRASES, "The table of phrases wasn't found."
PHRASE = re.compile("|".join(map(re.escape, PHRASES)))


def markup(page):
    html = PHRASE.sub("PHRASE", page.run("() => location.href + document.documentElement.outerHTML"))

    # Readers have taken different numbers of words, so rows that are otherwise alike count as one.
    html = re.sub(r">\d+ times?<", ">TIMES<", html)
    return re.sub(r"(<li\b(?:(?!</li>).)*</li>)\1+", r"\1", html)


def live(page, letters, seed):
    """Reads as far as the guess, and returns the markup of each screen."""
    screens = {}

    def look(name):
        screens[name] = markup(page)
        page.click(".toolbar > button", until="dialog[open]")
        screens[f"the words taken at {name}"] = markup(page)
        page.click("[aria-label=Close]", until="body:not(:has(dialog))")

    page.open_after("", seed)
    for day, letter in enumerate(letters, 1):
        look(f"choice {day}")
        page.click("#choose-dare" if letter == "d" else "#choose-wait", until="#outcome")
        look(f"outcome {day}")
        page.click("#outcome button", until=".choices, .guesses")
    look("the guess")
    return screens


def expect_alike(one, other, where):
    start = max(0, len(os.path.commonprefix([one, other])) - 100)
    assert one == other, f"{where} differs:\n{one[start:][:200]}\n{other[start:][:200]}"


with open_page() as page:
    for letters in PICKS:
        first, darers, endings = None, [], set()
        for seed in SEEDS:
            screens = live(page, letters, seed)
            first = first or screens
            for name in screens:
                expect_alike(first[name], screens[name], f"With seed {seed} and {letters}, {name}")
            page.click(".guess", until="#reprint")
            darers.append(page.texts(".slip:first-child .name"))
            endings.update(page.texts("h1"))

        # This is what makes it a fair test: the secrets did differ, on every unsigned day.
        assert [len(set(names)) for names in zip(*darers)] == [1] * 3 + [2] * 10, darers
        assert len(endings) == 2, endings
