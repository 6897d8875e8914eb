#!/usr/bin/env python3
"""An outcome or an ending is the same whether it's reached by a press or opened from its bookmark.

Most tests open the screen that they're about, so this lets them stand for the press too.
"""
from support.markup import expect_alike
from support.page import open_page
from support.story import ENDINGS, FULL_OF_DOUBTS, every_picture

READ_BOOK = "() => [...document.querySelectorAll('.spread, #reprint')].map(it => it.outerHTML).join()"


def expect_same_when_reopened(page, name):
    pressed = page.run(READ_BOOK)
    page.reload()
    expect_alike(pressed, page.run(READ_BOOK), f"Once it's reopened, {name}")


with open_page() as page:
    page.emulate(motion="reduce")
    for letters, is_outcome in every_picture():
        if is_outcome:
            page.open_after(letters[:-1])
            page.choose(letters[-1])
            expect_same_when_reopened(page, f"the outcome of {letters!r}")

    for letters in ENDINGS + [FULL_OF_DOUBTS]:
        page.open_after(letters)
        page.guess()
        expect_same_when_reopened(page, f"the ending of {letters!r}")
