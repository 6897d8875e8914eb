# Two Voices in the Nest

An illustrated story in thirteen choices. You are a cuckoo raised by warblers, with two advisers:
**Blood**, which came with you in the egg, and **Reed**, which is taught by the birds who feed you.
After three choices they stop giving their names, and the one that you ignore begins to use the
other's words. The ending tells you which family you fly with, and reprints your life with every
suggestion tinted by its true author and every borrowed phrase traced to the day that you took it.

Click a suggestion to follow it, or press 1 or 2, and then Enter to go on. "Words you took" lists
all that a voice could have learned so far. The browser keeps your place.

    stet run --watch    # serves it at http://127.0.0.1:8080
    stet test
    stet prove
    stet release        # writes the site to site/dist

It's written in Stet, whose pages are experimental. It has been tried only in Chromium.

## How the voices work

Where the brief was silent, these were decided here.

- A suggestion is a pet name, a deed, a reason and a refrain. All but the deed can be borrowed.
- Each day offers a bold deed and a patient one. After the third choice, which voice wants which is
  drawn when you hatch, so the deed doesn't give its author away and another life may differ.
- The loser is the voice that you have really followed less. It stays the loser until it gets ahead.
- Turned down three times, the loser borrows a pet name. At four it takes a reason too, and at five
  a refrain. If you've accepted nothing of its rival's that fits, it keeps its own words.
- You fly with the family of the voice that you really followed more. Your guess changes nothing.

## The rules that it keeps

These are **proved** for every life, whatever you choose. The first three are the brief's, and are
claims on the type `Life`, in site/src/rules/life.stet.

- A voice says only its own phrases, or ones from a suggestion that you accepted on an earlier day.
- Disguise never changes the deed. The suggestion that's recorded is the one that was offered, and a
  reason for waiting is never given for daring, or the other way round.
- Each suggestion has one author, the day's two have different ones, and no choice of yours affects
  who they are.
- No voice is disguised in the first three choices, or while it's ahead.
- A loser that has been turned down four times does borrow a reason, if you've accepted one that fits.
- A finished life has a family, and you followed its voice strictly more often than the other.

These are **only tested**:

- All that the page draws. That includes that a button shows the deed that it takes, that authors
  aren't named or tinted from the fourth choice until the ending, and that the reprint, its chart and
  its figures match what happened.
- When pet names and refrains are borrowed, who the loser is in a tie, and that every reader meets a
  disguise by the tenth choice.
- Reloading, two tabs, a damaged or full storage, double clicks, the keys and a small phone.

Nothing checks that the prose is true to itself, as in whether an outcome describes its deed. The
pictures, dark mode and the print styles were checked only by eye, on a screen.

## Where things are

| In site/src | What's there |
|-|-|
| rules/ | The voices, disguise, a life and what's counted from it. It has no vars or views |
| story/ | The thirteen days and the endings |
| views/, art/ | The pages and the SVG pictures |
| reading.stet | The only saved state: a seed, your picks and your guess |

The page uses Stet's look, icons, dialog, tooltips and shortcuts. It leaves out extra/diff_view,
since the reprint marks whose a phrase is and doesn't compare two texts, and extra/data_table, since
"Words you took" is a short list in one fixed order.
