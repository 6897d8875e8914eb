# Reviews

Nothing below is still open. The bug is fixed, the questions are settled, and README.md has the rules.

## 2027-01-09, at b312ee7

**No bug found.** All of this was tried on the built site, in Chromium.

- **The rules, proved ones too.** 286 random lives, with 279 catches, 452 wrong doubts and 228
  restorings, were compared with a separate model of README.md's rules. Every loan, answer, row of
  "Words you took", figure, family and reprinted suggestion agreed. So did the lists in the ticket's
  five cases.
- **Saving.** A browser killed just after a choice, just after "Forget this life" and three times in a
  row. Two tabs, Back to a page that had fallen behind, an earlier version's life and edited bookmarks.
  Storage that's full or blocked, where the page says that it couldn't save.
- **Input.** Keys with Ctrl, Alt and Meta, on the keypad and inside both dialogs. Double taps on a
  suggestion, a doubt and "Go on", and swiping to the end of a list of 24 phrases, with emulated touch.
  Reloading and going back in the reprint.
- **Prose and pictures.** Every telling, deed, outcome and answer was read, and every day's pictures
  were looked at, with and without Pip. A PDF printed from dark mode has dark text.

Not tried: another browser, a real phone or a screen reader.

### For the owner to decide

1. **"Words you took" holds back a name that the ticket asks for.** With seed 1, wait, wait, dare, wait.
   "There, now." reads "First from an unnamed voice, day 12" until the ending. README.md says so, and
   why: the name would give away an unsigned suggestion's author. But the name stays hidden even once
   the page has told it. Wait on day 17, and doubt the wait on day 22. The answer says "Borrowed from
   Reed: … a refrain from day 12", and the list still says "an unnamed voice, day 12". Should it give
   the name at once, once an answer has given it, or only at the ending, as it does today?
2. **Day 12's picture shows half of the patient deed.** After "spread your wings over the nest and
   sleep", you're asleep in the sun with your wings folded, as they were before the choice. README.md
   says that a picture shows the deed that you chose. It can pass for the morning after, so it isn't
   counted as a bug.

## 2027-01-09, at 83f11de

**One bug found.** This review looked where the one above didn't, on the built site in Chromium.

### Bug: on a large upright screen, Pip is missing from day 22's picture

- **Input.** Use a window of 912 by 1368, as on a tablet held upright, or 1080 by 1800, as on an upright
  monitor. Hatch with any seed, wait five times, and go on to day 22.
- **Right answer.** The text says "Pip is in it already", so she can be seen in the willow. README.md
  says, "If you kept the other egg, Pip is pictured on each day that the text has her, before and after
  the choice."
- **What it did.** The picture ends partway through the willow, and Pip can't be seen, before or after
  either choice. At 1024 by 1366, 16% of her shows, and at 1280 by 1600, 41%.
- **Other pictures are cut off too,** in both of those first windows. Your own head is out of the picture
  after daring on days 37, 52 and 63, and after either choice on day 88. Day 12 has no snail, day 8 has
  less than a quarter of the crow, and the cover's words are cut short. The snail is also missing at
  960 by 1000, which is half of an ordinary monitor.

### What else was tried

- **Windows.** Every day's pictures, before and after either choice, were measured in 19 windows. Pip and
  your head were in sight in the laptops', the phones' and the small tablets'.
- **Real earlier builds.** 45 lives were begun in builds of 3b890e1, 716207e and 41f4b8c, and finished in
  both that build and today's. Every suggestion, answer, author and family agreed, and a life from each
  build stayed gone once it was forgotten.
- **A second life,** after following the reprint's links, with Back, reloads and a link straight to a day.
- **Input.** Single and double clicks on a suggestion behind "Words you took" choose nothing. On a French
  keyboard, 1 works with Shift. On a phone, the notice of a full storage can be scrolled clear of the buttons.
- **Access.** Text at 100%, 150% and 200% in 11 windows, forced colors, and the accessibility tree, which
  gave no author away. With the processor slowed six times, the last days' presses took under 0.2 s.

Not tried: another browser, a real tablet or phone, or a screen reader.

### For the owner to decide

1. **Choices that are made in a tab left open from before doubts can be lost.** README.md says that such
   a tab drops a life's doubts, which you accepted. A rollback does just that, but an open tab does
   something else. Reach day 17 in a build of 716207e, make two choices in a new tab with today's build,
   and make three more in the old tab. It says that it couldn't save, and a reload goes back to day 29,
   with the doubts kept. A tab from 3b890e1 loses its three choices with no warning. Is that acceptable
   too, and should README.md say so?
2. **Should large text and forced colors be supported?** README.md promises neither, and the story can
   still be read. With text at 150% in a window of 375 by 667, "Words you took" scrolls sideways, and part
   of "Close" is cut off. In forced colors, the toolbar's row of eggs never fills in.
