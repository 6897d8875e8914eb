"""The places in the story that the scripts visit."""
import itertools

DAYS = [1, 4, 8, 12, 17, 22, 29, 37, 44, 52, 63, 76, 88]

# With seed 1, these end with the cuckoos and then with the warblers, each with Pip and without.
ENDINGS = ["wwdwwwwdwwddd", "ddwddwwdwwdwd", "wwdwwddwddwdw", "ddwddddwddwdw"]


def every_picture():
    """The picks so far, and whether it's their outcome, with each choice over the egg and the crow."""
    pictures = set()
    for egg, crow, day in itertools.product("dw", "dw", range(len(DAYS))):
        past = (egg + "w" + crow).ljust(len(DAYS), "w")[:day]
        pictures |= {(past, False), (past + "d", True), (past + "w", True)}
    return sorted(pictures)
