"""Compares all that two lives put on the page, apart from the phrases."""
import os
import pathlib
import re

VOICES = pathlib.Path("site/src/rules/voices.stet").read_text(encoding="utf-8")
PHRASES = re.findall(r'\| :(?:blood|reed) +\| :\w+ +\| "(.+)"', VOICES)
assert PHRASES, "The table of phrases wasn't found."
PHRASE = re.compile("|".join(map(re.escape, PHRASES)))

READ_MARKUP = """without => {
  const copy = document.documentElement.cloneNode(true)
  copy.querySelectorAll(without).forEach(element => element.remove())
  return location.href + copy.outerHTML
}"""


def markup(page, without=":not(*)"):
    return PHRASE.sub("PHRASE", page.run(READ_MARKUP, without))


def rows(page, selector):
    """Each row's phrase, and its markup without that phrase and its count."""
    for html in page.run("it => [...document.querySelectorAll(it)].map(e => e.outerHTML)", selector):
        [phrase] = PHRASE.findall(html)
        yield phrase, re.sub(r">\d+ times?<", ">TIMES<", html.replace(phrase, "PHRASE"))


def expect_alike(one, other, where):
    if one != other:
        start = max(0, len(os.path.commonprefix([one, other])) - 100)
        raise AssertionError(f"{where} differs:\n{one[start:][:200]}\n{other[start:][:200]}")
