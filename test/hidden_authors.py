#!/usr/bin/env python3
"""Until the ending, nothing but the phrases themselves can give an author away.

Several readers make the same picks in lives where the voices take different sides. With the phrases
blanked, they must all be sent the same markup, down to each label, attribute and line of the picture.
They've taken different words, so a row of "Words you took" is compared with every other whose phrase
was first followed on the same day.
"""
from support.markup import PHRASE, expect_alike, markup, rows
from support.page import open_page

SEEDS = range(1, 9)
ROWS = ".words-taken li"

# Between them, these take both deeds of every day, and reach every picture of Pip as a fledgling
# and of the mother's short tail.
PICKS = ["wwdwwwwdwwddd", "ddwddddwddwww", "wwwwwdwwdwwdd"]


def live(page, letters, seed):
    """Reads as far as the guess, and returns the markup of each screen and row, with its name."""
    screens, first_followed = [], {}

    def look(name):
        screens.append((name, markup(page)))
        page.open_words_taken()
        screens.append((f"the words taken at {name}", markup(page, without=ROWS)))
        screens.extend((f"a word from choice {first_followed[phrase]}", row) for phrase, row in rows(page, ROWS))
        page.close_words_taken()

    page.open_after("", seed)
    for day, letter in enumerate(letters, 1):
        look(f"choice {day}")
        page.choose(letter)
        for phrase in PHRASE.findall(*page.texts(".slip")):
            first_followed.setdefault(phrase, day)
        look(f"outcome {day}")
        page.go_on()
    look("the guess")
    return screens


with open_page() as page:
    # Motion changes no markup, and drawing it is slow.
    page.emulate(motion="reduce")
    for letters in PICKS:
        first, darers, endings, origins = {}, [], set(), set()
        for seed in SEEDS:
            for name, screen in live(page, letters, seed):
                expect_alike(first.setdefault(name, screen), screen, f"With seed {seed} and {letters}, {name}")
            page.guess()
            darers.append(page.texts(".slip:first-child .name"))
            endings.update(page.texts("h1"))
            page.open_words_taken()
            origins.update(page.texts(".origin"))

        # This is what makes it a fair test: the secrets did differ, on every unsigned day.
        assert [len(set(names)) for names in zip(*darers)] == [1] * 3 + [2] * 10, darers
        assert len(endings) == 2, endings
        assert {"First from Blood, day 12", "First from Reed, day 12"} <= origins, origins
