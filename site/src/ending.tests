import test_tabs { css, wait }
import ./helpers { bookmark_after, heading, open_after, play, read_list, turncoat }

with test_tabs

test "the ending goes by the true authors, whatever the reader guesses" {
  tab = open_after(turncoat)
  expect heading(tab) == "Whose child have you been?" and tab.count(css(".tally")) == 0
  expect tab.attribute(css(".stage"), "aria-label") == "A cuckoo crosses the sea in a mist."
  tab.click("Mostly Reed")
  expect heading(tab) == "You fly with the cuckoos"
  expect tab.is_visible("You thought that it was mostly Reed. It was Blood.")
  expect tab.has_text(css(".arrival"), "you lean after them")
  expect tab.has_text(css(".sister"), "Pip is telling everyone")
  expect tab.attribute(css(".stage"), "aria-label") == "A cuckoo crosses the sea among cuckoos."

  // Blood was disguised on the fourth to the eleventh choices. Reed was losing for the last two,
  // but had nothing to borrow, since this reader never accepted a word of Blood's own.
  expect tab.texts(css(".tally dt"))
    == ["Followed Blood", "Followed Reed", "Disguises that worked", "Doubts that were right"]
  expect tab.texts(css(".tally dd")) == ["7", "6", "6 of 8", "none used"]
  tab.reload()
  expect tab.is_visible("You thought that it was mostly Reed. It was Blood.")
}

test "a reader who followed Blood only over the egg flies with the warblers, without Pip" {
  tab = open_after("dwdwwddwddwdw")
  tab.click("Mostly Reed")
  expect heading(tab) == "You fly with the warblers"
  expect tab.is_visible("You thought that it was mostly Reed, and you were right.")
  expect tab.has_text(css(".arrival"), "No cuckoo has ever gone this way.")
  expect tab.has_text(css(".sister"), "There is a gap in the flock")
  expect tab.texts(css(".tally dd")) == ["1", "12", "0 of 9", "none used"]
}

test "a reader who only ever followed Blood flies with the cuckoos, and doesn't look back" {
  tab = open_after("ddwddwwdwwdwd")
  tab.click("Mostly Blood")
  expect heading(tab) == "You fly with the cuckoos"
  expect tab.is_visible("You thought that it was mostly Blood, and you were right.")
  expect tab.has_text(css(".arrival"), "You have never felt so much at home.")
  expect tab.has_text(css(".sister"), "You never think about the other egg.")
  expect tab.texts(css(".tally dd")) == ["13", "0", "0 of 10", "none used"]
  expect tab.count(css(".stage .elder")) == 4 and tab.count(css(".stage .warbler")) == 0
}

test "the last choice can settle it for the warblers, though the reader guesses Blood" {
  tab = open_after("wwdwwwwdwwddw")
  tab.click("Mostly Blood")
  expect heading(tab) == "You fly with the warblers"
  expect tab.is_visible("You thought that it was mostly Blood. It was Reed.")
  expect tab.has_text(css(".arrival"), "You turn around.")
  expect tab.has_text(css(".sister"), "Pip rides the last ten miles")
  expect tab.texts(css(".tally dd")) == ["6", "7", "6 of 8", "none used"]
  expect tab.attribute(css(".stage"), "aria-label") == "A cuckoo crosses the sea among warblers."

  // The ninth warbler is Pip.
  expect tab.count(css(".stage .elder")) == 0 and tab.count(css(".stage .warbler")) == 9
  expect tab.count(css(".stage .pip")) == 1
}

test "five days to eight is a close ending, and four to nine isn't" {
  (ninth, followed, arrival) = each(
    ("w", ("5", "8"), "You turn around."),
    ("d", ("4", "9"), "No cuckoo has ever gone this way."),
  )
  tab = open_after("wwdwwddw{ninth}wdwd")
  tab.click("Mostly Reed")
  expect tab.texts(css(".tally dd"))[..2] == [followed.0, followed.1]
  expect tab.has_text(css(".arrival"), arrival)
}

test "the reprint has every suggestion word for word, tinted by its author" {
  set_time_limit(180s)
  tab = open_after("")
  var heard = List<Text>(), tellings = List<Text>(), outcomes = List<Text>()
  for stance in bookmark_after(turncoat).picks {
    tellings.append(tab.texts(css(".telling")))
    heard.append(tab.texts(css(".urging, .reasons")))
    tab.click(css("#choose-{stance.name}"))
    outcomes.append(tab.texts(css("#outcome > p")))
    tab.click("Go on")
  }

  expect tab.count(css("#reprint")) == 0
  tab.click("Mostly Blood")
  expect heard.size == 52 and tab.texts(css(".urging, .reasons")) == heard
  expect tab.texts(css(".telling")) == tellings and tab.texts(css(".result")) == outcomes
  expect tab.texts(css("h3")) == ["I. Hunger", "II. Flying lessons", "III. Departure"]
  expect tab.texts(css("h3 + .entry small")) == ["Day 1", "Day 22", "Day 52"]
  expect initials(tab.texts(css(".slip:first-child .name"))) == "BBRBBRRBRRBRB"
  expect initials(tab.texts(css(".slip:last-child .name"))) == "RRBRRBBRBBRBR"
  expect initials(tab.texts(css(".slip.followed .name"))) == "RRRRRBBBBBBRB"
  expect initials(tab.texts(css(".slip.voice-blood .name"))) == "B".repeat(13)
  expect initials(tab.texts(css(".slip.voice-reed .name"))) == "R".repeat(13)
}

fn initials(names: [Text]) -> Text { names.map(name => name.first_bytes(1)).join("") }

test "borrowed words are marked, and traced to the day that they were first accepted" {
  tab = open_after(turncoat)
  tab.click("Mostly Blood")
  expect tab.count(css("#day-8 mark")) == 0 and tab.count(css("mark.voice-blood")) == 0
  expect tab.texts(css("#day-17 .voice-blood mark.voice-reed"))
    == ["My great chick", "Brave is only love with its feathers up."]
  expect tab.texts(css("#day-17 .sources"))
    == ["Borrowed from Reed: a pet name from day 4, a reason from day 8."]
  expect tab.attribute(css("#day-17 a", text: "day 8"), "href") == "#day-8"
  expect tab.has_text(css("#day-4 .followed"), "My great chick")
  expect tab.has_text(css("#day-8 .followed"), "Brave is only love with its feathers up.")
  expect tab.texts(css("#day-17 .motive")) == [
    "It had finished with the nest, as it had with the shell.",
    "It wanted three more nights of you being a baby.",
  ]
}

test "the chart joins the suggestions that were followed, and speckles what was borrowed" {
  tab = open_after(turncoat)
  tab.click("Mostly Blood")
  expect tab.attribute(css(".route"), "points")
    == "30,138 90,138 150,138 210,138 270,138 330,38 390,38 450,38 510,38 570,38 630,38 690,138 750,38"
  expect tab.attribute(css(`.clutch [href="#day-22"]`), "aria-label")
    == "Day 22: you followed Blood in disguise"
  expect tab.attribute(css(`.clutch [href="#day-88"]`), "aria-label")
    == "Day 88: you followed Blood"
  expect tab.attribute(css(`[href="#day-22"] .followed`), "transform")
    == "translate(330 38) scale(1)"

  // Blood borrows one phrase, then two, and then all three until it gets ahead.
  borrowed = tab.texts(css(".clutch text"))
    .map(day => tab.count(css("[href='#day-{day}'] .voice-blood .voice-reed .specks")))
  expect borrowed == [0, 0, 0, 1, 2, 3, 3, 3, 3, 3, 3, 0, 0]
  expect tab.attribute(css("[href='#day-12'] .band:has(.specks)"), "transform")
    == "translate(0 -18)"
  expect tab.count(css(".specks")) == 21 and tab.count(css("mark")) == 21
}

test "a day in the chart leads to its place in the reprint" {
  tab = open_after(turncoat)
  tab.click("Mostly Blood")
  expect tab.bounding_box(css(`[href="#day-37"] .followed`)).width > 20.0
  tab.click("Day 37: you followed Blood in disguise")
  wait(1s)
  expect tab.bounding_box(css("#day-37")).y.abs() < 100.0
}

test "a disguise that I'm left with by a wrong doubt has worked" {
  tab = open_after("wwdWdwddwddwdw", guess: :reed)
  expect tab.texts(css(".tally dd")) == ["1", "12", "1 of 10", "0 of 1"]
  expect tab.texts(css(".finding")) == ["Wronged"]
  expect tab.texts(css("#day-12 .voice-reed:not(.followed) .finding")) == ["Wronged"]
  expect tab.attribute(css(".clutch a:has(.doubt-mark.wronged)"), "aria-label")
    == "Day 12: you followed Blood in disguise, and wronged Reed"
}

test "a caught disguise hasn't worked, even if I follow it" {
  tab = open_after("wwdwDdddwddwdw", guess: :reed)
  expect tab.texts(css(".tally dd")) == ["1", "12", "0 of 10", "1 of 1"]
}

test "a catch on the last day is counted, and that day's choice still restores phrases" {
  set_time_limit(120s)
  tab = open_after("wwdwwddwddwd")
  play(tab, "D")
  expect tab.texts(css("#choose-dare .name, .finding")) == ["Blood", "Caught"]
  expect tab.texts(css(".sources"))
    == ["Borrowed from Reed: a pet name from day 1, a reason from day 22, a refrain from day 1."]
  play(tab, "w")
  tab.click("Mostly Reed")
  expect tab.texts(css(".tally dd")) == ["0", "13", "0 of 10", "1 of 1"]
  expect read_list(tab, ".struck :is(q, small:last-child)")
    == ["If you fall, you fall among family.", "struck off on day 88"]
}

test "the chart and the reprint mark each catch, and the reprint has the answer that was given" {
  set_time_limit(120s)
  given =
    ["wwdD", "wwdDwD", "wwdDwDwW"].flat_map(letters => open_after(letters).texts(css("#answer q")))
  tab = open_after("wwdDwDwWddwddwdw", guess: :reed)
  expect tab.texts(css(".tally dd")) == ["0", "13", "0 of 10", "3 of 3"]
  expect tab.texts(css(".clutch a:has(.doubt-mark.caught) text")) == ["12", "17", "22"]
  expect tab.attribute(css(`.clutch [href="#day-22"]`), "aria-label")
    == "Day 22: you followed Reed, and caught Blood"
  expect tab.texts(css(".entry:has(.voice-blood .finding) small")) == ["Day 12", "Day 17", "Day 22"]
  expect tab.texts(css(".finding")) == ["Caught", "Caught", "Caught"]
  expect tab.count(css(".doubt-mark")) == 3 and tab.texts(css(".reply q")) == given
}

test "the chart tells a catch from a wrong by its shape, and explains both" {
  tab = open_after("wwdDwWddwddwdww", guess: :reed)
  expect tab.texts(css(".tally dd")).last() == "1 of 2"
  caught = tab.attribute(css(`[href="#day-12"] .doubt-mark path`), "d")
  wronged = tab.attribute(css(`[href="#day-17"] .doubt-mark path`), "d")
  expect caught != wronged
  expect tab.attribute(css(".legend span:first-child path"), "d") == caught
  expect tab.attribute(css(".legend span:last-child path"), "d") == wronged
  expect tab.texts(css(".legend span")) == ["A voice that you caught", "A voice that you wronged"]
}

test "a loan is traced to its phrase's restoring, but only if that came first" {
  tab = open_after("wwdwDwwwwwwwww", guess: :reed)
  expect tab.texts(css("#day-17 .sources"))
    == ["Borrowed from Reed: a pet name from day 4, a reason from day 8."]
  expect tab.has_text(css("#day-37 .slip.voice-blood"), "The sky never gave anyone permission.")

  var later_loans = 0
  for day in [22, 29, 37, 44, 52, 63, 76, 88] {
    if not tab.texts(css("#day-{day} mark")).has("My great chick") { continue }
    expect tab.has_text(css("#day-{day} .sources"), "a pet name from day 17")
    later_loans += 1
  }

  expect later_loans > 0
}
