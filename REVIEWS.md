# Reviews

## 2027-01-09, at b312ee7

**No bug found.** All of this was tried on the built site, in Chromium.

- **The rules, proved ones too.** 286 random lives, with 279 catches, 452 wrong doubts and 228
  restorings, were compared with a separate model of README.md's rules. Every loan, answer, row of
  "Words you took", figure, family and reprinted suggestion agreed. So did the lists in the ticket's
  five cases.
- **Saving.** A browser killed just after a choice, just after "Forget this life" and three times in a
  row. Two tabs, Back to a page that had fallen behind, an earlier version's life and edited bookmarks.
  Storage that's full or blocked, where the page says that it couldn't save.
- **Input.** Keys with Ctrl, Alt and Meta, on the keypad and inside both dialogs. Double taps on a
  suggestion, a doubt and "Go on", and swiping to the end of a list of 24 phrases, with emulated touch.
  Reloading and going back in the reprint.
- **Prose and pictures.** Every telling, deed, outcome and answer was read, and every day's pictures
  were looked at, with and without Pip. A PDF printed from dark mode has dark text.

Not tried: another browser, a real phone or a screen reader.

### For the owner to decide

1. **"Words you took" holds back a name that the ticket asks for.** With seed 1, wait, wait, dare, wait.
   "There, now." reads "First from an unnamed voice, day 12" until the ending. README.md says so, and
   why: the name would give away an unsigned suggestion's author. But the name stays hidden even once
   the page has told it. Wait on day 17, and doubt the wait on day 22. The answer says "Borrowed from
   Reed: … a refrain from day 12", and the list still says "an unnamed voice, day 12". Should it give
   the name at once, once an answer has given it, or only at the ending, as it does today?
2. **Day 12's picture shows half of the patient deed.** After "spread your wings over the nest and
   sleep", you're asleep in the sun with your wings folded, as they were before the choice. README.md
   says that a picture shows the deed that you chose. It can pass for the morning after, so it isn't
   counted as a bug.
