"""The places in the story that the scripts visit. The letters are as Page.open_after reads them."""
import itertools

DAYS = [1, 4, 8, 12, 17, 22, 29, 37, 44, 52, 63, 76, 88]

# These are whole lives with seed 1. The first four are named for how they end.
CUCKOOS_WITH_PIP, CUCKOOS_WITHOUT_PIP = "wwdwwwwdwwddd", "ddwddwwdwwdwd"
WARBLERS_WITH_PIP, WARBLERS_WITHOUT_PIP = "wwdwwddwddwdw", "ddwddddwddwdw"
ENDINGS = [CUCKOOS_WITH_PIP, CUCKOOS_WITHOUT_PIP, WARBLERS_WITH_PIP, WARBLERS_WITHOUT_PIP]

# It has doubts of both kinds, which its chart marks next to both voices' names.
FULL_OF_DOUBTS = "wwdDwWdwwdwwddDd"

# Its "Words you took" is the longest that seed 1 can give.
MOST_WORDS = "dddwwdwdwwdwd"


def every_picture():
    """The picks so far, and whether it's their outcome, with each choice over the egg and the crow."""
    pictures = set()
    for egg, crow, day in itertools.product("dw", "dw", range(len(DAYS))):
        past = (egg + "w" + crow).ljust(len(DAYS), "w")[:day]
        pictures |= {(past, False), (past + "d", True), (past + "w", True)}
    return sorted(pictures)


def every_passage():
    """The moves so far, and whether it's their outcome, with each day's doubts and choices."""
    for day in range(len(DAYS)):
        past = "wwd".ljust(day, "w")[:day]
        yield past, False
        if day >= 3:
            yield from [(past + "D", False), (past + "W", False)]
        yield from [(past + "d", True), (past + "w", True)]


def every_screen(page, days, lives):
    """Opens the cover, each of these days, and each life's guess and ending, and yields their names."""
    page.open_at(None)
    yield "the cover"
    for letters, is_outcome in days:
        page.open_after(letters, is_lingering=is_outcome)
        yield f"the {'outcome of' if is_outcome else 'day after'} {letters!r}"
    for letters in lives:
        page.open_after(letters)
        yield f"the guess after {letters!r}"
        page.guess()
        yield f"the ending of {letters!r}"
