# Two Voices in the Nest

An illustrated story in thirteen choices. You are a cuckoo raised by warblers, with two advisers:
**Blood**, which came with you in the egg, and **Reed**, which is taught by the birds who feed you.
After three choices they stop giving their names, and the one that you ignore begins to use the
other's words. Three times in a life you may call one out, at a risk. The ending tells you which family
you fly with, and reprints your life with every suggestion tinted by its true author and every borrowed
phrase traced to the day that you took it.

Click a suggestion to follow it, or press 1 or 2, and then Enter to go on. If a button has the focus,
Enter presses that instead, and Tab reaches "Who's there?". "Words you took" lists all that a voice
could have learned so far, says where you first took each phrase, and marks what's struck off. In a wide
window it opens over the picture, so that you can check both suggestions against it.

The browser keeps your place, even if it crashes, and all of its tabs share one life. If another tab
has moved on, a choice, a doubt or a "Forget this life" isn't acted on, and the page catches up instead.

    stet run --watch       # serves it at http://127.0.0.1:8080
    stet test
    stet test --scripts    # also runs test/ on the built site, which needs Python 3.10 and Chromium
    stet prove
    stet release           # writes the site to site/dist

It's written in Stet, whose pages are experimental. It has been tried only in Chromium.

## How the voices work

Where the brief was silent, these were decided here.

- A suggestion is a pet name, a deed, a reason and a refrain. All but the deed can be borrowed.
- Each day offers a bold deed and a patient one. After the third choice, which voice wants which is
  drawn when you hatch, so the deed doesn't give its author away and another life may differ.
- The loser is the voice that you have really followed less. It stays the loser until it gets ahead.
- Turned down three times, the loser borrows a pet name. At four it takes a reason too, and at five
  a refrain. If you've accepted nothing of its rival's that fits and isn't struck off, it keeps its
  own words.
- You fly with the family of the voice that you really followed more. Your guess changes nothing.

## Doubting a voice

- From the fourth choice on, "Who's there?" doubts a suggestion without following it. A life has three
  doubts, and you may use one a day, before choosing. Right or wrong, it's spent.
- The doubted suggestion is signed, and its voice answers, never with the same line twice in a life.
- If it had borrowed, it's **caught**: its loans and its motive are shown, and you may follow either
  suggestion. If not, it's **wronged** and withdrawn, and you can follow only the other.
- A catch strikes off the phrases that had been borrowed. A struck phrase can't be borrowed until you
  next follow its owner saying it, which restores it, even on the day of the catch.
- A loan is traced to the phrase's latest restoring before it, or else to the day that you first
  accepted it.
- Following the caught suggestion restores nothing, not even a struck phrase that's its author's own.
- A caught disguise counts as offered, but never as one that worked.

These were decided here.

- The doubts that are left are shown beside each choice from the fourth on. Day 12's explanation
  makes way for the answer if you doubt that day.
- A wronged voice keeps its motive to itself until the reprint, which gives every motive.
- A disguise that you follow because you wronged the other voice counts as one that worked.
- If a bookmark has been edited to hold a doubt that the rules forbid, or one that would withdraw the
  suggestion that was followed, the life keeps its picks and leaves that doubt out.

## Where you took each phrase

- Under each phrase, "Words you took" gives the first day on which you followed a suggestion with it
  in, and that suggestion's author, as in "First from Reed, day 1".
- Taking the phrase again, striking it off and restoring it leave that line alone. So after a restoring,
  the reprint may trace a loan to a later day than the list gives.

Giving every name at once would tell you who made an unsigned suggestion as soon as you had followed it,
with no doubt spent, and spoil the guess. So the rule below about authors comes first.

- If the suggestion was unsigned, the line reads "First from an unnamed voice, day 22" until the ending,
  which comes after your guess. Then it has the name.
- The name is there at once if the suggestion was signed: on days 1, 4 and 8, or because you caught it
  and followed it anyway.
- The list makes no deductions for you. Doubting that day's other suggestion doesn't add the name, and
  nor does a later catch that traces a loan to that day.

## The rules that it keeps

### Authors stay hidden

Until the ending, only the phrases and the answers to your doubts give away an unsigned suggestion's
author.

### What a release may change

**A saved life outlasts a new release.** Every suggestion in it, past or still to come, keeps its
author, its deed and its three phrases, and so the life keeps its family and each doubt stays caught or
wronged. Only the seed, the picks, the doubts and the guess are saved, so a release that wants other
suggestions must give them to newly hatched lives only. Tellings, outcomes, motives, pictures and the
wording of the voices' answers may be edited freely.

A life that was saved before there were doubts has all three. Up to and including the day of its first
catch, a life has the suggestions that it would have had without doubting.

Going back to a version from before doubts can lose something. This was tried by hand, in real builds.

- **A tab that was left open** saves as usual, until a tab of today's version saves anything. From then
  on, the choices made in the old tab are lost, and it says that it couldn't save. A reload goes back
  to what today's version saved, with the doubts kept.
- **A rollback** opens the life with all its choices, and drops its doubts when it next saves.
- **The very first version,** like any before commit bd6176d, keeps its bookmark in another place, and
  never sees what a later one saved. A tab of it loses its choices in the same way, but with no warning.
  A rollback to it opens the life where that version last left it, or else the cover. Once today's
  version is back, so is the life that it saved, with its doubts, and the choices made in between are lost.

### The story agrees with itself

- An outcome and its picture show the deed that you chose. Told to hold tight, you keep hold.
- Where the text names any food, the picture has no other, and food that your deed names is drawn. A
  picture shows one moment, so it may leave out the rest, such as the caterpillar that comes later on day 8.
- A sentence that recalls an earlier day makes it clear whom it means.
- If you kept the other egg, Pip is pictured on each day that the text has her, before and after the
  choice. If you threw it out, she never is.
- If you lay flat on day 8, your mother's tail is short from that outcome on. Every other tail is
  whole. The warbler of day 12 is your mother, and those of day 88 and the ending's flock are strangers.
- No bird overlaps your head, unless it's feeding you. Wherever your mother feeds you, your beak is
  turned to her.

### It fits your screen

- In a window of any shape, a picture's edge never cuts off a bird's head, even in a reflection, or Pip,
  an egg, the snail, the caterpillar or the cover's words. Scenery may be cropped, and nothing is
  stretched. Where the room for a picture is too tall or too wide for that, it has a margin of paper.
- A laptop has the picture beside the text, and an upright phone has it on top.
- With the browser's text at up to 200%, in a window that's 375 or more wide, no screen or dialog scrolls
  sideways, and no words or buttons are cut off or overlap. A notice floats over the page until it goes.
- The row of eggs has one filled in for each choice made, in forced colors too.

### Proved

These hold for every life, whatever you choose. They're about what the rules work out. That the page
then shows it and saves it is only tested, as "Where the proofs stop" explains.

**What the voices say** (site/src/rules/life.stet and disguise.stet). The first three are the brief's.

- A voice says only its own phrases, or ones from a suggestion that you accepted on an earlier day.
- Disguise never changes the deed, and a reason for waiting is never given for daring, or the other
  way round.
- Each suggestion has one author, the day's two have different ones, and no choice of yours affects
  who they are.
- A suggestion's motive is the one that the story gives its true author for that deed.
- A pet name is only ever swapped for a pet name, and a refrain for a refrain.
- No voice is disguised in the first three choices, or while it's ahead.
- Which voice is the loser, and when it borrows each kind of phrase, are just as "How the voices work"
  says, in a tie too.

**Doubts** (life.stet, doubt.stet, bookmark.stet and reckoning.stet)

- No life has more than three doubts, two in a day or one before the fourth choice. Within those
  limits, any suggestion can be doubted before you choose.
- A doubt is spent on the suggestion that you asked about. It rewords neither that day's suggestions
  nor earlier ones, and affects no day's authors or deeds.
- A doubt finds the true author, and finds it "caught" just when a phrase was borrowed. No answer is
  given twice in a life.
- A suggestion is withdrawn just when it was wronged, and then it can't be followed.
- Phrases are struck off and restored just as "Doubting a voice" says, and a struck phrase is never
  borrowed again until it's restored.

**Your way through the story** (bookmark.stet)

- Choosing records the very suggestion that was on offer, and rewords no earlier day.
- Doubting, choosing, going on and guessing each work when they're due and allowed, and do nothing at
  any other time.
- The ending comes only after the last choice. Whatever you guess, your family is that of the voice
  that you followed more often. There's never a tie.
- Any bookmark that can be read leads to a place in the story, even if it has been edited.

**The ending's figures, and loans** (reckoning.stet)

- The figures count the days on which you followed Blood, followed Reed, were offered a disguise,
  followed one that you hadn't caught, doubted, and doubted rightly.
- Every borrowed phrase, and no other, is traced to its latest restoring before the loan, or else to
  the first day that you accepted it. On that day you really did follow the voice that it was borrowed
  from.

**"Words you took"** (reckoning.stet)

- It has just the phrases that you accepted, in disguise or not, each once with its count. A phrase on
  offer that isn't listed is its speaker's own.
- The commonest come first, and ties are in the order that you accepted them, so the order gives no
  author away.
- A phrase is marked just while it's struck off, with the day of its latest catch. A marked phrase on
  offer is its speaker's own, except in the suggestion that has just been caught with it.
- Each phrase has the first day on which you accepted it, and no later choice or doubt changes that.
- A name under a phrase is that of the voice that you really followed on that day, which is also the
  phrase's owner. Before the ending, it's given just when that suggestion was signed. At the ending,
  it always is.

**Changing the saved life** (saving.stet)

- No change drops a life, a choice, a doubt or a guess, except forgetting the life.
- A tab may change or forget the life just when it's up to date with what's saved.

**Forgetting a life** (site/src/app.stet, which relies on Stet's experimental model of a page)

- A life is forgotten only after a yes in a dialog, and nothing writes to storage except `save`, in
  reading.stet.

### Where the proofs stop

The proofs take the story's text and the table of phrases as given. They don't cover:

- **What's drawn.** That includes keeping authors hidden, holding back the names in "Words you took"
  until you've guessed, and printing the story's own number for a day.
- **What a press does.** That a button takes the deed written on it, that a tab acts on the life that
  you were looking at, and that the dialog asks about forgetting are only tested.
- **The browser's storage,** and so reloads and crashes. If storage is full or blocked, the page says
  that it couldn't save, and a reload loses what you've done since.
- **The wording.** Nothing proves that a new release keeps a saved life's suggestions, that the story
  agrees with itself, or that an answer's words suit its voice and what the doubt found.

### Only tested

- That a button shows the deed that it takes, and that a doubt's answer, the four endings, the reprint,
  its chart, the figures and "Words you took" show what the rules worked out.
- That nothing but the phrases gives an author away from the fourth choice until the ending.
  test/hidden_authors.py makes the same picks in lives whose sides differ, 24 in all. With the
  phrases blanked, every screen's whole markup has to be the same, picture included. That leaves out
  the length, counts and order of "Words you took", which are proved above. Each of its rows is
  compared with all others whose phrase was first followed on the same day.
- That a doubt gives no other suggestion's author away. test/hidden_after_doubts.py compares 24 more
  lives in the same way, on the day of a doubt, in its outcome and on the next day. It leaves out the
  doubted suggestion, its answer and "Words you took".
- That Blood is painted red and Reed blue-green, on the cover, the signed days, a doubted suggestion,
  "Words you took", the ending, the chart and the reprint, and that the line under a phrase has a
  contrast of 4.5 or more. test/colors.py reads the colors that Chromium computes, in light mode, dark
  mode and print. It doesn't look at pixels.
- That saved lives keep their suggestions. site/src/saved_lives.tests has one life word for word, and a
  fingerprint of 8,192 more: one for each way to pick, each with its own seed. Another covers 4,096
  lives with doubts. If any of these fails, the edit is at fault, so don't update its answers.
- That doubting changes no later suggestion until a catch, and that no answer has a phrase in it that
  could be borrowed.
- That the pictures agree with the story. test/pictures.py measures every day's, before and after
  either choice: whether you're perched or flying, whether your wings are out, what touches your head,
  which food is drawn, whether your beak is turned to your mother's, how much of Pip shows on a laptop
  and a phone, and each warbler's tail.
- That the picture's edge cuts nobody off. test/framing.py tries every picture against 225 windows, from
  320 to 3840 each way, with text at 100% and 200%.
- That large text fits. test/large_text.py measures every day's screens, the endings, their reprints, the
  dialogs and the notices, in a sample of windows and text sizes, with a mouse and with touch.
- That the row of eggs fills in. test/progress.py reads its pixels in light and dark mode, with and
  without forced colors.
- That a sentence which recalls an earlier day opens with "he" or "she" only if the day has such a bird.
- That "Words you took" neither covers nor dims a suggestion in four windows from 1280 by 800 up, and
  that dialogs have the page's colors in light and dark mode (test/dialogs.py).
- That in lists of 15 and 24 phrases you can scroll to the last, with "Close" still in sight, by keys or
  a mouse, in a laptop's window and two phones' (test/dialogs.py).
- That sides differ between lives, and that every reader meets a disguise by the sixth choice.
- Reloading, two tabs, a tab that has fallen behind, a damaged or full storage, double clicks, the
  keys and a small phone.
- That your place and your doubt outlast a killed browser (test/crash.py), and that a life saved by an
  earlier version carries on.
- That a press moves the focus to what's new or else leaves it alone, and that tabbing never leaves
  it under the picture.

Nothing else checks that the prose is true to itself, as in whether an outcome describes its deed,
except on day 22, or whether an answer's wording suits what the doubt found. Whether the pictures, dark
mode and the print styles look good, whether each food looks like its name, and whether Pip is easy to
tell from her parents, was checked only by eye.

## Where things are

| In site/src | What's there |
|-|-|
| rules/ | The voices, disguise, doubts, a life, what's counted from it and what may be saved. It has no vars or views |
| story/ | The thirteen days, the answers to a doubt and the endings |
| views/, art/ | The pages and the SVG pictures |
| reading.stet | The only saved state: a seed, your picks, your doubts and your guess |

The page uses Stet's look, icons, dialog, toasts, tooltips and shortcuts. It leaves out
extra/diff_view, since the reprint marks whose a phrase is and doesn't compare two texts, and
extra/data_table, since "Words you took" is a short list in one fixed order.
