import test_tabs { css, open_tab }
import ./helpers { heading, open_after, play, saved, turncoat, read_list }

with test_tabs

const refusal = "Another tab has moved on, so nothing was forgotten."

test "the words taken are counted, with none from a suggestion that was turned down" {
  tab = open_after("")
  tab.click("Words you took")
  expect tab.has_text(css("dialog"), "None yet.")
  tab.click("Close")
  play(tab, "wwdw")
  tab.click("Words you took")
  expect tab.texts(css("dialog li")) == [
    "Dear heart 2 times First from Reed, day 1",
    "The reed that bends is standing in the morning. 2 times First from Reed, day 4",
    "There is enough, if nobody snatches. 1 time First from Reed, day 1",
    "We are right here. 1 time First from Reed, day 1",
    "My great chick 1 time First from Reed, day 4",
    "That’s our good bird. 1 time First from Reed, day 4",
    "Little one 1 time First from Reed, day 8",
    "Brave is only love with its feathers up. 1 time First from Reed, day 8",
    "Home will keep. 1 time First from Reed, day 8",
    "There, now. 1 time First from an unnamed voice, day 12",
  ]
}

test "words count when they're accepted from a voice in disguise" {
  tab = open_after(turncoat)
  tab.click("Words you took")

  // Eighteen of these were Blood speaking in Reed's words. The guess is still to come.
  expect tab.texts(css("dialog li")) == [
    "Dear heart 4 times First from Reed, day 1",
    "We are right here. 4 times First from Reed, day 1",
    "My great chick 4 times First from Reed, day 4",
    "The reed that bends is standing in the morning. 4 times First from Reed, day 4",
    "Little one 4 times First from Reed, day 8",
    "There, now. 4 times First from an unnamed voice, day 12",
    "That’s our good bird. 3 times First from Reed, day 4",
    "Brave is only love with its feathers up. 3 times First from Reed, day 8",
    "Nothing was ever lost by staying close. 3 times First from an unnamed voice, day 17",
    "There is enough, if nobody snatches. 1 time First from Reed, day 1",
    "Home will keep. 1 time First from Reed, day 8",
    "Every beakful we brought you was for this. 1 time First from an unnamed voice, day 76",
    "Stranger 1 time First from an unnamed voice, day 88",
    "No one is coming to do it for you. 1 time First from an unnamed voice, day 88",
    "Never say sorry. 1 time First from an unnamed voice, day 88",
  ]
}

test "words that tie are in the order that they were heard, and aren't grouped by owner" {
  // This reader follows Blood, then Reed, and then Blood again.
  tab = open_after("dww")
  tab.click("Words you took")
  expect tab.texts(css("dialog li:nth-child(3n + 1) q"))
    == ["Stranger", "My great chick", "Changeling"]
}

test "a catch marks its phrase at once, and leaves the counts and the order alone" {
  tab = open_after("wwd")
  before = read_list(tab, "li")
  play(tab, "D")
  for _ in 0..2 {
    expect read_list(tab, ".struck")
      == ["My great chick 1 time First from Reed, day 4 struck off on day 12"]
    expect read_list(tab, "li").map(row => row.replace(" struck off on day 12", "")) == before
    expect read_list(tab, "p").join("").contains("What is struck off cannot be borrowed again")
    tab.reload()
  }
}

test "a wronged voice has nothing struck off" {
  expect read_list(open_after("wwdW"), "li") == read_list(open_after("wwd"), "li")
}

test "following its owner restores a phrase at once, and following the caught voice doesn't" {
  tab = open_after("wwdwD")
  expect read_list(tab, ".struck") == [
    "My great chick 1 time First from Reed, day 4 struck off on day 17",
    "Brave is only love with its feathers up. 1 time First from Reed, day 8 struck off on day 17",
  ]
  if each(true, false) {
    tab.click(css("#choose-wait"))
    expect read_list(tab, ".struck q") == ["Brave is only love with its feathers up."]
  } else {
    tab.click(css("#choose-dare"))
    expect read_list(tab, ".struck") == [
      "My great chick 2 times First from Reed, day 4 struck off on day 17",
      "Brave is only love with its feathers up. 2 times First from Reed, day 8 struck off on day 17",
    ]
  }
}

test "the row of eggs counts the choices made" {
  tab = open_after("wwd")
  expect tab.count(css(".progress span")) == 13 and tab.count(css(".progress .done")) == 3
  tab.click(css("#choose-dare"))
  expect tab.attribute(css(".progress"), "aria-label") == "4 of 13 choices made"
}

test "starting over asks first, and forgets the life only if the reader agrees" {
  tab = open_after("wwd")
  tab.click("Start over")
  tab.click("Keep it")
  expect heading(tab) == "Three days of rain"
  tab.click("Start over")
  tab.click("Forget this life")
  expect heading(tab) == "Two Voices in the Nest" and tab.is_focused(css("h1"))
  expect not tab.is_visible(refusal)
  tab.reload()
  tab.click("Hatch")
  expect heading(tab) == "The other egg" and tab.count(css(".progress .done")) == 0
}

test "Escape closes the question about starting over, and keeps the life" {
  tab = open_after("wwd")
  tab.click("Start over")
  expect tab.is_visible("Go back into the egg?")
  tab.press("escape")
  expect tab.count(css("dialog")) == 0 and heading(tab) == "Three days of rain"
  tab.reload()
  expect heading(tab) == "Three days of rain"
}

test "a question that's left open can't forget the life that another tab has since hatched" {
  first = open_after("d")
  first.click("Start over")
  second = open_tab("/")
  second.click("Start over")
  second.click("Forget this life")
  second.click("Hatch")
  play(second, "wwd")
  first.click("Forget this life")
  expect heading(second) == "Three days of rain" and heading(first) == "Three days of rain"
  expect first.is_visible(refusal) and not second.is_visible(refusal)
}

test "a tab that has fallen behind can't forget choices that it hasn't shown" {
  tab = open_after("w")
  tab.store(:unsent, "bookmark", saved(turncoat), is_heard: false)
  tab.click("Start over")
  tab.click("Forget this life")
  expect tab.stored(:unsent, "bookmark") == saved(turncoat)
  expect heading(tab) == "Whose child have you been?" and tab.is_visible(refusal)

  // It has caught up now.
  tab.click("Start over")
  tab.click("Forget this life")
  expect heading(tab) == "Two Voices in the Nest"
}

test "a life that the browser won't save can still be forgotten" {
  tab = open_after("d")
  tab.set_storage_full(true)
  play(tab, "ww")
  expect heading(tab) == "Three days of rain"
  tab.click("Start over")
  tab.click("Forget this life")
  tab.click("Hatch")
  expect heading(tab) == "The other egg"
}

test "a second life has a new seed, and its own guess" {
  set_time_limit(120s)
  tab = open_after(turncoat)
  tab.click("Mostly Reed")
  tab.click("Hatch again")
  tab.click("Forget this life")
  expect tab.count(css("#reprint")) == 0
  tab.click("Hatch")
  expect not (tab.stored(:unsent, "bookmark") else "").contains(`"seed":1,`)
  play(tab, turncoat)
  expect heading(tab) == "Whose child have you been?"
}

test "on a laptop, both suggestions stay in sight beside the words taken" {
  tab = open_after("wwwwwwwww")
  tab.resize(1280, 800)
  tab.set_reduced_motion(true)
  tab.click("Words you took")
  list = tab.bounding_box(css("dialog"))
  suggestions = tab.bounding_boxes(css(".choice"))
  expect suggestions.size == 2 and not suggestions.any(it => it.overlaps(list))
  tab.press("1")
  expect tab.count(css("dialog")) == 1 and tab.count(css(".progress .done")) == 9

  // A click on one only closes the list.
  tab.point_at(css("dialog"), suggestions[0].x - list.x + 20.0, suggestions[0].y - list.y + 20.0)
  tab.pointer_down()
  tab.pointer_up()
  expect tab.count(css("dialog")) == 0 and tab.count(css(".progress .done")) == 9
}
