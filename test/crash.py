#!/usr/bin/env python3
"""A reader whose browser is killed finds the same life, place and doubt when it starts again."""
import time

from support.page import open_device

with open_device() as start_browser:
    with start_browser() as page:
        page.wait_for(".cover")
        page.click(".onward", until=".choices")
        for letter in "wwdwd":
            page.choose(letter)
            page.go_on()
        page.click("#doubt-wait", until="#answer")
        shown = page.texts(".passage")

        # The reader gets a few lines into the day. Chromium takes five seconds or more to write
        # what a page has saved in the ordinary way.
        time.sleep(3)

    with start_browser() as page:
        page.wait_for("[aria-label='5 of 13 choices made']")
        page.wait_for("#answer")
        assert page.texts(".passage") == shown
