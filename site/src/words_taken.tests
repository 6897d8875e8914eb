// What the dialog "Words you took" shows. rules/words_taken.tests tries its rules on many lives.
import test_tabs { BrowserTab, css }
import ./helpers { heading, open_after, open_saved, play, read_list, turncoat }

with test_tabs

fn row(tab: BrowserTab, phrase: Str) -> Text {
  read_list(tab, "li").filter(it => it.starts_with(phrase)).join("|")
}

test "the words taken are counted, with none from a suggestion that was turned down" {
  tab = open_after("")
  tab.click("Words you took")
  expect tab.has_text(css("dialog"), "None yet.")
  tab.click("Close")
  play(tab, "wwdw")
  tab.click("Words you took")
  expect tab.texts(css("dialog li")) == [
    "Dear heart 2 times First from Reed, day 1",
    "The reed that bends is standing in the morning. 2 times First from Reed, day 4",
    "There is enough, if nobody snatches. 1 time First from Reed, day 1",
    "We are right here. 1 time First from Reed, day 1",
    "My great chick 1 time First from Reed, day 4",
    "That’s our good bird. 1 time First from Reed, day 4",
    "Little one 1 time First from Reed, day 8",
    "Brave is only love with its feathers up. 1 time First from Reed, day 8",
    "Home will keep. 1 time First from Reed, day 8",
    "There, now. 1 time First from an unnamed voice, day 12",
  ]
}

test "words count when they're accepted from a voice in disguise" {
  tab = open_after(turncoat)
  tab.click("Words you took")

  // Eighteen of these were Blood speaking in Reed's words. The guess is still to come.
  expect tab.texts(css("dialog li")) == [
    "Dear heart 4 times First from Reed, day 1",
    "We are right here. 4 times First from Reed, day 1",
    "My great chick 4 times First from Reed, day 4",
    "The reed that bends is standing in the morning. 4 times First from Reed, day 4",
    "Little one 4 times First from Reed, day 8",
    "There, now. 4 times First from an unnamed voice, day 12",
    "That’s our good bird. 3 times First from Reed, day 4",
    "Brave is only love with its feathers up. 3 times First from Reed, day 8",
    "Nothing was ever lost by staying close. 3 times First from an unnamed voice, day 17",
    "There is enough, if nobody snatches. 1 time First from Reed, day 1",
    "Home will keep. 1 time First from Reed, day 8",
    "Every beakful we brought you was for this. 1 time First from an unnamed voice, day 76",
    "Stranger 1 time First from an unnamed voice, day 88",
    "No one is coming to do it for you. 1 time First from an unnamed voice, day 88",
    "Never say sorry. 1 time First from an unnamed voice, day 88",
  ]
}

test "words that tie are in the order that they were heard, and aren't grouped by owner" {
  // This reader follows Blood, then Reed, and then Blood again.
  tab = open_after("dww")
  tab.click("Words you took")
  expect tab.texts(css("dialog li:nth-child(3n + 1) q"))
    == ["Stranger", "My great chick", "Changeling"]
}

test "a catch marks its phrase at once, and leaves the counts and the order alone" {
  tab = open_after("wwd")
  before = read_list(tab, "li")
  play(tab, "D")
  for _ in 0..2 {
    expect read_list(tab, ".struck")
      == ["My great chick 1 time First from Reed, day 4 struck off on day 12"]
    expect read_list(tab, "li").map(row => row.replace(" struck off on day 12", "")) == before
    expect read_list(tab, "p").join("").contains("What is struck off cannot be borrowed again")
    tab.reload()
  }
}

test "a wronged voice has nothing struck off" {
  expect read_list(open_after("wwdW"), "li") == read_list(open_after("wwd"), "li")
}

test "following its owner restores a phrase at once, and following the caught voice doesn't" {
  tab = open_after("wwdwD")
  expect read_list(tab, ".struck") == [
    "My great chick 1 time First from Reed, day 4 struck off on day 17",
    "Brave is only love with its feathers up. 1 time First from Reed, day 8 struck off on day 17",
  ]
  if each(true, false) {
    tab.click(css("#choose-wait"))
    expect read_list(tab, ".struck q") == ["Brave is only love with its feathers up."]
  } else {
    tab.click(css("#choose-dare"))
    expect read_list(tab, ".struck") == [
      "My great chick 2 times First from Reed, day 4 struck off on day 17",
      "Brave is only love with its feathers up. 2 times First from Reed, day 8 struck off on day 17",
    ]
  }
}

test "a phrase says where it was first taken as soon as it's listed" {
  tab = open_after("")
  expect read_list(tab, "p").join("").starts_with("None yet.")
  tab.click(css("#choose-wait"))
  expect read_list(tab, "li") == [
    "Dear heart 1 time First from Reed, day 1",
    "There is enough, if nobody snatches. 1 time First from Reed, day 1",
    "We are right here. 1 time First from Reed, day 1",
  ]
}

test "each phrase has its own voice and the story's day, after a reload too" {
  tab = open_after("")
  play(tab, "dww")
  for _ in 0..2 {
    expect read_list(tab, "li") == [
      "Stranger 1 time First from Blood, day 1",
      "Hunger is older than manners. 1 time First from Blood, day 1",
      "Never say sorry. 1 time First from Blood, day 1",
      "My great chick 1 time First from Reed, day 4",
      "The reed that bends is standing in the morning. 1 time First from Reed, day 4",
      "That’s our good bird. 1 time First from Reed, day 4",
      "Changeling 1 time First from Blood, day 8",
      "Let the world spend its strength, and keep yours. 1 time First from Blood, day 8",
      "South is waiting. 1 time First from Blood, day 8",
    ]
    tab.reload()
  }
}

test "striking a phrase off and taking it from the other voice leave its line alone" {
  tab = open_after("wwd")
  play(tab, "D")
  expect row(tab, "My great chick")
    == "My great chick 1 time First from Reed, day 4 struck off on day 12"
  tab.click(css("#choose-dare"))
  expect read_list(tab, "li:first-child")
    == ["My great chick 2 times First from Reed, day 4 struck off on day 12"]
}

test "restoring a phrase leaves its line alone, though the reprint names the later day" {
  set_time_limit(120s)
  tab = open_after("wwdw")
  play(tab, "Dwwwwdwddw")
  tab.click("Mostly Reed")
  expect row(tab, "My great chick") == "My great chick 3 times First from Reed, day 4"
  expect row(tab, "Brave")
    == "Brave is only love with its feathers up. 1 time First from Reed, day 8 struck off on day 17"
  expect tab.texts(css("#day-37 .sources")).join("").contains("a pet name from day 17")
}

test "a life that was saved at its ending by an earlier version has every name" {
  set_time_limit(120s)
  picks =
    `"wait","wait","dare","wait","wait","wait","wait","dare","wait","wait","dare","dare","dare"`
  saved = "\{\"seed\":1,\"picks\":[{picks}],\"is_lingering\":false,\"guess\":\"reed\"}"
  tab = open_saved(saved, area: each(:unsent, :local))
  rows = read_list(tab, "li")
  expect rows.size == 15 and not rows.any(it => it.contains("unnamed"))
  expect rows[5] == "There, now. 4 times First from Reed, day 12"
  expect rows[12..] == [
    "Stranger 1 time First from Blood, day 88",
    "No one is coming to do it for you. 1 time First from Blood, day 88",
    "Never say sorry. 1 time First from Blood, day 88",
  ]
}

test "an unsigned suggestion's author is named only once the guess is made" {
  set_time_limit(120s)
  tab = open_after(turncoat[..12])
  tab.click(css("#choose-dare"))
  expect row(tab, "Stranger") == "Stranger 1 time First from an unnamed voice, day 88"
  tab.click("Go on")
  expect heading(tab) == "Whose child have you been?"
  expect row(tab, "Stranger") == "Stranger 1 time First from an unnamed voice, day 88"
  tab.click("Mostly Reed")
  expect row(tab, "Stranger") == "Stranger 1 time First from Blood, day 88"
}

test "a suggestion that was caught is named at once, but not if the other was the one doubted" {
  (moves, voice) = each(("Dd", "Blood"), ("Wd", "an unnamed voice"), ("d", "an unnamed voice"))
  tab = open_after("wwd")
  play(tab, moves)
  expect row(tab, "You knew this") == "You knew this in the egg. 1 time First from {voice}, day 12"
}

test "a voice stays unnamed even once an answer has named it and that day" {
  tab = open_after("wwdww")
  play(tab, "W")
  sources = tab.texts(css("#answer .sources")).join("")
  expect sources.starts_with("Borrowed from Reed: ") and sources.contains("a refrain from day 12")
  expect row(tab, "There, now.").contains("First from an unnamed voice, day 12")
}

test "on a laptop, both suggestions stay in sight beside the words taken" {
  tab = open_after("wwwwwwwww")
  tab.resize(1280, 800)
  tab.set_reduced_motion(true)
  tab.click("Words you took")
  list = tab.bounding_box(css("dialog"))
  suggestions = tab.bounding_boxes(css(".choice"))
  expect suggestions.size == 2 and not suggestions.any(it => it.overlaps(list))
  tab.press("1")
  expect tab.count(css("dialog")) == 1 and tab.count(css(".progress .done")) == 9

  // A click on one only closes the list.
  tab.point_at(css("dialog"), suggestions[0].x - list.x + 20.0, suggestions[0].y - list.y + 20.0)
  tab.pointer_down()
  tab.pointer_up()
  expect tab.count(css("dialog")) == 0 and tab.count(css(".progress .done")) == 9
}
