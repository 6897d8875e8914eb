#!/usr/bin/env python3
"""A doubt gives away its own suggestion, and nothing but its answer says who made any other.

As in hidden_authors.py, readers make the same moves in lives where the voices take different sides.
Each doubts the suggestion that they then turn down, which they may do whatever the answer.
"""
from support.markup import expect_alike, markup
from support.page import open_page

SEEDS = range(1, 9)
MOVES = ["wwdDw", "ddwdWd", "wwdwwwWd"]


def screens_after(page, moves, seed):
    """The doubt's day without the doubted suggestion, then its outcome, and then the next day."""
    page.open_after(moves[:-1], seed)
    answer = tuple(page.texts(".choice .name, .finding"))
    screens = {"the doubt": markup(page, without=".option:has(#answer)")}
    page.choose(moves[-1])
    screens["the outcome"] = markup(page)
    page.go_on()
    screens["the next day"] = markup(page)
    return answer, screens


with open_page() as page:
    for moves in MOVES:
        lives = [screens_after(page, moves, seed) for seed in SEEDS]
        for seed, (_, screens) in zip(SEEDS, lives):
            for name, screen in screens.items():
                expect_alike(lives[0][1][name], screen, f"With seed {seed} and {moves}, {name}")

        # This is what makes it a fair test: both voices were doubted, and both answers were given.
        authors, findings = zip(*(answer for answer, _ in lives))
        assert set(authors) == {"Blood", "Reed"} and set(findings) == {"Caught", "Wronged"}, (authors, findings)
