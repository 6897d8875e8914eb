"""Compares all that two lives put on the page, apart from the phrases."""
import os
import pathlib
import re

VOICES = pathlib.Path("site/src/rules/voices.stet").read_text(encoding="utf-8")
PHRASES = re.findall(r'\| :(?:blood|reed) +\| :\w+ +\| "(.+)"', VOICES)
assert PHRASES, "The table of phrases wasn't found."
PHRASE = re.compile("|".join(map(re.escape, PHRASES)))

READ_MARKUP = """without => {
  const copy = document.documentElement.cloneNode(true)
  copy.querySelectorAll(without).forEach(element => element.remove())
  return location.href + copy.outerHTML
}"""


def markup(page, without=":not(*)"):
    html = PHRASE.sub("PHRASE", page.run(READ_MARKUP, without))

    # Readers have taken different numbers of words, so rows that are otherwise alike count as one.
    html = re.sub(r">\d+ times?<", ">TIMES<", html)
    return re.sub(r"(<li\b(?:(?!</li>).)*</li>)\1+", r"\1", html)


def expect_alike(one, other, where):
    if one != other:
        start = max(0, len(os.path.commonprefix([one, other])) - 100)
        raise AssertionError(f"{where} differs:\n{one[start:][:200]}\n{other[start:][:200]}")
