# Two Voices in the Nest

This is an illustrated story in thirteen choices, told on a web page. You are a cuckoo raised by
warblers, and you have two advisers. **Blood** came with you in the egg, and **Reed** is taught by the
birds who feed you. After three choices they stop giving their names, and the one that you ignore begins
to use the other's words. At the end you learn which family you fly with, and your life is reprinted
with every suggestion tinted by its true author.

## Running it

It's written in Stet, whose pages are experimental, and it has been tried only in Chromium.

    stet run --watch       # serves it at http://127.0.0.1:8080
    stet prove             # proves the rules
    stet test              # runs the tests
    stet test --scripts    # also runs test/, which needs Python 3.10 and Chromium
    stet release           # writes the site to site/dist

## Reading it

Press "Hatch". Each day offers a bold deed and a patient one, which the code calls the dare and the
wait. Click a suggestion to follow it, or press 1 or 2, and then press Enter to go on. If a button has
the focus, Enter presses that instead. "Who's there?", which Tab reaches, doubts a suggestion without
following it, and "Words you took" lists all that a voice could have learned so far.

You can also ask the rules directly. In this life the reader has waited, waited and dared.

    stet eval site/src/rules/bookmark.stet <<'END'
    mark = Bookmark { seed: 1, picks: [:wait, :wait, :dare] }
      said = mark.life().said_on(3, :dare)
        said.author
        said.pet_name.text
        said.pet_name.owner
    END

The last three lines that it prints show that the next dare comes from Blood, in one of Reed's pet names.

    said.author => blood
    said.pet_name.text => "My great chick"
    said.pet_name.owner => reed

## The brief's three rules

These come from SPEC.md, and all three are **proved**.

1. A voice borrows only phrases from suggestions that you accepted on an earlier day.
2. Disguise never changes the deed. A reason for waiting is never given for daring, or the other way
   round.
3. Each suggestion has one author, the day's two have different ones, and no choice or doubt of yours
   affects who they are.

## The other rules

### The voices

A suggestion is a pet name, a deed, a reason and a refrain. All but the deed are *phrases*, and each
phrase is owned by one voice. These rules are **proved**.

- The loser is the voice that you have really followed less. It stays the loser until it gets ahead.
- Only the loser borrows. Turned down three times, it takes a pet name. At four it takes a reason too,
  and at five a refrain. So nobody is disguised in the first three choices.
- A phrase is swapped only for one of its own kind. If there's none to borrow, the voice keeps its own.
- A suggestion's motive is the one that the story gives its true author for that deed.

These are **only tested**.

- After the third choice, which voice wants which deed is drawn when you hatch, so another life may differ.
- Every reader meets a disguise by the sixth choice.
- Until the ending, only the phrases and the answers to your doubts give away an unsigned suggestion's
  author.

### Doubts

These rules are **proved**.

- A life has three doubts. From the fourth choice on, you may spend one a day on either suggestion,
  before you choose. Right or wrong, it's spent.
- A doubt rewords neither that day's suggestions nor earlier ones, and changes no deed.
- The true author answers, and never with the same line twice in a life.
- If the suggestion had borrowed, it's *caught*, and you may follow either. If not, it's *wronged* and
  withdrawn, and you can follow only the other.
- A catch strikes off the phrases that were borrowed. A struck phrase can't be borrowed until you next
  follow its owner saying it, which restores it, even on the day of the catch.
- Following the caught suggestion restores nothing, not even a struck phrase that's its author's own.
- Every borrowed phrase, and no other, is traced to its latest restoring before the loan, or else to
  the day that you first accepted it. On that day you really did follow the voice that it was borrowed
  from.

These are **only tested**.

- The doubted suggestion is signed, and a catch shows its loans and its motive. A wronged voice keeps
  its motive until the reprint, which gives every motive.
- The doubts that are left are shown beside each choice from the fourth on. Day 12 explains them, and
  that makes way for the answer if you doubt that day.
- No answer has a phrase in it that could be borrowed.
- Up to and including the day of its first catch, a life has the suggestions that it would have had
  without doubting.

### "Words you took"

These rules are **proved**.

- The list has just the phrases that you accepted, in disguise or not, each once with its count. A
  phrase on offer that isn't listed is its speaker's own.
- The commonest come first, and ties are in the order that you accepted them.
- A phrase is marked just while it's struck off, with the day of its latest catch. A marked phrase on
  offer is its speaker's own, except in the suggestion that has just been caught with it.
- Each phrase has the first day on which you took it and the voice that you took it from, which is
  also its owner, as in "First from Reed, day 1". No later choice or doubt changes that line, so the
  reprint may trace a loan to a later day.
- The voice is named at once if that suggestion was signed, as it is on days 1, 4 and 8 or when you
  catch it and follow it anyway. Otherwise it's "an unnamed voice" until the ending, even if you doubted
  that day's other suggestion or a later catch traces a loan to that day.

### The ending

These rules are **proved**.

- After the last choice you guess which voice you followed more, and only then comes the ending.
- Whatever you guess, you fly with the family of the voice that you really followed more. There's never
  a tie.
- The figures count the days on which you followed Blood, followed Reed, were offered a disguise,
  doubted, and doubted rightly. A disguise counts as offered even if you caught it. It counts as one that
  worked if you followed it without having caught it, even when a wrong doubt left you no other choice.

### Keeping your place

The browser saves a *bookmark*, which is only a seed, your picks, your doubts, your guess and whether
you're at an outcome. The life is worked out again from that. These rules are **proved**.

- Choosing records the very suggestion that was on offer, and rewords no earlier day.
- Doubting, choosing, going on and guessing each work when they're due and allowed, and do nothing at
  any other time.
- Any bookmark that can be read leads to a place in the story, even if it has been edited.
- A tab may change or forget the life just when it's up to date with what's saved.
- No change drops a life, a choice, a doubt or a guess, except forgetting the life. That comes only after
  a yes in a dialog, and nothing writes to storage except `save`, in reading.stet.

These are **only tested**.

- Your place outlasts a reload or a crash. If storage is full or blocked, the page says that it couldn't
  save, and a reload loses what you've done since.
- All tabs share one life, and a tab that has fallen behind catches up instead of acting on your press.
- If a bookmark has been edited to hold a doubt that the rules forbid, or one that would withdraw the
  suggestion that was followed, the life keeps its picks and leaves that doubt out.
- **A saved life outlasts a new release.** Every suggestion in it, past or still to come, keeps its
  author, its deed and its phrases, so the life keeps its family and each doubt stays caught or wronged.
  A life that was saved before there were doubts has all three.

So a release that wants other suggestions must give them to newly hatched lives only, and if
saved_lives.tests fails, mend the edit and not its answers. Tellings, outcomes, motives, pictures and the
wording of the voices' answers may be edited freely.

A version from before doubts can lose something, and no test covers this.

- **An old tab** saves as usual until a tab of today's version saves anything. From then on its choices
  are lost, and it says that it couldn't save. A reload goes back to what today's version saved, with
  the doubts kept.
- **A rollback** opens the life with all its choices, and drops its doubts when it next saves.
- **The earliest versions** keep their bookmark in another place, and never see what a later one saved.
  A tab of one loses its choices with no warning. A rollback to one opens the life where that version
  left it, or else the cover. Once today's version is back, so is the life that it saved, with its
  doubts, and the choices made in between are lost.

### The story agrees with itself

These rules are **only tested**, and the prose only in part.

- An outcome and its picture show the deed that you chose.
- Where the text names any food, the picture has no other, and food that your deed names is drawn. The
  picture may leave out the rest.
- A sentence that recalls an earlier day makes it clear whom it means.
- If you kept the other egg, Pip is pictured on each day that the text has her, before and after the
  choice. If you threw it out, she never is.
- If you lay flat on day 8, your mother's tail is short from that outcome on. Every other tail is whole.
  The warbler of day 12 is your mother, and those of day 88 and the ending's flock are strangers.
- No bird overlaps your head unless it's feeding you. Wherever your mother feeds you, your beak is turned
  to her.

### It fits your screen

These rules are **only tested**.

- A laptop has the picture beside the text, and an upright phone has it on top.
- In a window of any shape, a picture's edge never cuts off a bird's head, even in a reflection, or Pip,
  an egg, the snail, the caterpillar or the cover's words. Scenery may be cropped, but nothing is
  stretched, so a picture has a margin of paper where its room is too tall or too wide.
- With text at up to 200%, in a window that's 375 or more wide, nothing scrolls sideways, and no words or
  buttons are cut off or overlap. A notice floats over the page until it goes.
- From 1280 by 800 up, "Words you took" opens over the picture, and neither covers nor dims a suggestion.
  On a laptop or a phone, you can scroll to its end with "Close" in sight.
- Blood is red and Reed is blue-green in light mode, dark mode and print. Dialogs have the page's colors,
  and the line under a listed phrase has a contrast of 4.5 or more.
- The row of eggs has one filled in for each choice made, in forced colors too.
- A press moves the focus to what's new or else leaves it alone, and tabbing never leaves it under the
  picture.

## What is proved, and what is only tested

A **proved** rule holds for every life, whatever you choose. The proofs are about what the rules work
out, and they take the story's text and the table of phrases as given. The one about the dialog and
`save` also relies on Stet's experimental model of a page.

No proof covers what's drawn, what a press does or what the browser stores. So it's **only tested** that
a button takes the deed written on it, that a tab acts on the life that you were looking at, that the
dialog asks about forgetting, that "Words you took" holds back its names until you've guessed, and that
each screen shows what the rules worked out, with the story's own number for a day. The keys and double
clicks are only tested too.

Tests try samples. Saved lives are compared word for word in one life, and by fingerprint in 12,288 more.
Hidden authors are tried in 48 lives, whose markup has to match once the phrases are blanked. Every
picture is tried against 225 windows, and large text in 15 settings. Colors are read from the computed
styles, except for the row of eggs, whose pixels are read.

Some things are checked only by eye. They are whether the pictures, dark mode and the printed page look
good, whether each food looks like its name, whether Pip is easy to tell from her parents, whether an
outcome describes its deed, except on day 22, and whether an answer's wording suits its voice and what
the doubt found.

## Where things are

| In site | What's there |
|-|-|
| src/rules/ | The rules and their claims, with no vars or views. Start at life.stet. The ending's figures are in tally.stet, loans in loan.stet, answers to doubts in answer.stet and the list in words_taken.stet |
| src/story/ | The thirteen days, the answers' lines and the endings |
| src/app.stet, src/keys.stet | The page, which picks the screen to show, and its keys |
| src/reading.stet | The saved bookmark and all that changes it, including starting over |
| src/views/, src/art/ | The screens, each with its own style sheet, and the SVG pictures |
| style.css, art.css, large_text.css | The shared styles, the pictures' styles, and what gives way to large text |
| src/*.tests | The tests of the page, which get about by helpers.tests. The rules' tests are beside the rules |

| In test | What it checks, on the built site in Chromium |
|-|-|
| hidden_authors.py, hidden_after_doubts.py | That the markup gives no author away |
| pictures.py, framing.py | That the pictures agree with the story, and that their edges cut nobody off |
| large_text.py, dialogs.py | That every screen and dialog fits |
| colors.py, progress.py, motion.py, printing.py | The voices' colors, the row of eggs, what moves and what's printed |
| crash.py, reopening.py | That a killed browser or a reload comes back to the same screen |
| support/ | Nothing. It has the tools that the scripts share |

Stet writes proofs/ and saved/, which hold its slow proofs and the bookmark's layout.

The page uses Stet's look, icons, dialog, toasts, tooltips and shortcuts. It leaves out extra/diff_view,
since the reprint marks whose a phrase is and doesn't compare two texts, and extra/data_table, since
"Words you took" is a short list in one fixed order.
