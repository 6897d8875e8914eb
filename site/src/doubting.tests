// Asking "Who's there?", and what the day's page shows afterward.
import test_tabs { BrowserTab, css, open_tab }
import ./helpers { clues, heading, open_after, play, read_list, saved }

with test_tabs

fn left(tab: BrowserTab) -> Text { tab.texts(css(".doubts-left")).join("|") }

fn words(tab: BrowserTab) -> List<Text> { tab.texts(css(".urging, .reasons")) }

test "doubting begins on day 12, which alone explains it" {
  tab = open_after("")
  for pick in ["w", "w", "d"] {
    expect tab.count(css(".doubt, .stakes, .doubts-left")) == 0
    play(tab, pick)
  }

  expect tab.texts(css(".doubt")) == ["Who's there?", "Who's there?"]
    and left(tab) == "3 doubts left"
  expect tab.has_text(css(".stakes"), "you must follow the other")
  play(tab, "w")
  expect tab.count(css(".doubt")) == 2 and tab.count(css(".stakes")) == 0
}

test "a caught voice is signed, traced and shown up, and a reload changes none of it" {
  tab = open_after("wwd")
  offered = words(tab)
  expect offered[0] == "My great chick, lean out over the water and seize the snail."
  play(tab, "D")
  for _ in 0..2 {
    expect words(tab) == offered and tab.count(css(".progress .done")) == 3
    expect tab.texts(css("#choose-dare .tinted.voice-blood .name")) == ["Blood"]
    expect tab.texts(css("#choose-dare + #answer .finding")) == ["Caught"]
    expect tab.texts(css("mark.voice-reed")) == ["My great chick"] and tab.count(css("mark")) == 1
    expect tab.texts(css(".sources")) == ["Borrowed from Reed: a pet name from day 4."]
    expect tab.texts(css(".motive"))
      == ["The warblers were failing, and it wanted you able to do without them."]
    expect clues(tab, within: "#choose-wait") == 0 and tab.count(css(".doubt")) == 0
    expect left(tab) == "2 doubts left" and tab.count(css(".choice:enabled")) == 2
    tab.reload()
  }

  tab.click(css("#choose-wait"))
  expect clues(tab) == 0
  tab.click("Go on")
  expect clues(tab) == 0 and tab.count(css(".doubt")) == 2
  expect words(tab)[0] is "Dear heart, climb out onto the reeds."
    | "Little one, climb out onto the reeds."
}

test "Reed can be caught too, and loses the pet name that it took from Blood" {
  tab = open_after("ddw")
  play(tab, "W")
  expect tab.texts(css("#choose-wait .name, .finding")) == ["Reed", "Caught"]
  expect tab.texts(css("#answer q")) == ["Oh, it is only me. I never could do the accent."]
  expect tab.texts(css(".sources")) == ["Borrowed from Blood: a pet name from day 4."]
  expect read_list(tab, ".struck")
    == ["Grey one 1 time First from Blood, day 4 struck off on day 12"]
}

test "a caught suggestion can be followed, and is still signed in the outcome" {
  tab = open_after("wwdwD")
  expect tab.texts(css(".sources"))
    == ["Borrowed from Reed: a pet name from day 4, a reason from day 8."]
  tab.click(css("#choose-dare"))
  expect tab.texts(css(".slip.tinted.voice-blood .name")) == ["Blood"]
  tab.click("Go on")
  expect words(tab)[2].starts_with("Dear heart, hold tight")
    or words(tab)[2].starts_with("Little one, hold tight")
}

test "a wronged voice withdraws its suggestion, and neither a click nor a key follows it" {
  tab = open_after("wwd")
  offered = words(tab)
  expect offered[2] == "Dear heart, spread your wings over the nest and sleep."
  play(tab, "W")
  expect words(tab) == offered and left(tab) == "2 doubts left"
  expect tab.texts(css("#choose-wait .tinted.voice-reed .name")) == ["Reed"]
  expect tab.texts(css("#choose-wait + #answer .finding")) == ["Wronged"]
  expect tab.has_text(css("#answer"), "withdrawn") and tab.is_disabled(css("#choose-wait"))
  expect tab.count(css(".motive, .sources, mark, .doubt")) == 0
    and clues(tab, within: "#choose-dare") == 0
  tab.press("2")
  expect tab.stored(:unsent, "bookmark") == saved("wwdW") and tab.is_focused(css("#answer"))
  tab.press("1")
  expect tab.has_text(css("#outcome"), "you hang by two toes") and clues(tab) == 0
}

test "three doubts get three different answers, and then there are no more" {
  tab = open_after("wwd")
  var lines = Set<Text>()
  for (doubt, pick, count) in [
    ("D", "w", "2 doubts"), ("D", "w", "1 doubt"), ("W", "d", "No doubts"),
  ] {
    play(tab, doubt)
    expect tab.texts(css(".choice .name, .finding")) == ["Blood", "Caught"]
    expect left(tab) == "{count} left"
    lines.add(tab.texts(css("#answer q")).join(""))
    play(tab, pick)
  }

  expect lines.size == 3 and heading(tab) == "The forbidden caterpillar"
  expect left(tab) == "No doubts left" and tab.count(css(".doubt")) == 0
}

test "when nobody is in disguise either doubt is wrong, and a new life has three again" {
  (doubt, button) = each(("D", "#choose-dare"), ("W", "#choose-wait"))
  tab = open_after("wdd")
  play(tab, doubt)
  expect tab.texts(css(".finding")) == ["Wronged"] and tab.is_disabled(css(button))
  expect tab.count(css(".choice:enabled")) == 1
  tab.click("Start over")
  tab.click("Forget this life")
  tab.click("Hatch")
  play(tab, "wdd")
  expect left(tab) == "3 doubts left" and tab.count(css(".doubt")) == 2
}

test "a tab that has missed a doubt catches up, and neither chooses nor doubts" {
  tab = open_after("wwd")
  tab.store(:unsent, "bookmark", saved("wwdW"), is_heard: false)
  tab.click(css(each("#choose-wait", "#choose-dare", "#doubt-dare", "#doubt-wait")))
  expect tab.stored(:unsent, "bookmark") == saved("wwdW") and tab.is_focused(css("h1"))
  expect tab.is_disabled(css("#choose-wait")) and left(tab) == "2 doubts left"
}

test "a tab that has missed a choice can't spend a doubt on a day that it hasn't shown" {
  tab = open_after("wwd")
  tab.store(:unsent, "bookmark", saved("wwdw"), is_heard: false)
  play(tab, "D")
  expect heading(tab) == "The nest gives way" and left(tab) == "3 doubts left"
}

test "two tabs share their doubts" {
  first = open_after("wwd")
  second = open_tab("/")
  play(first, "W")
  expect second.is_disabled(css("#choose-wait")) and left(second) == "2 doubts left"
  play(second, "dD")
  expect first.texts(css(".finding")) == ["Caught"] and left(first) == "1 doubt left"
}
