import test_tabs { css, open_tab }
import ./helpers { clues, heading, open_after, open_saved, play, saved }
import ./rules/scene { Stance }
import ./story/story { scenes }

with test_tabs

test "a reader hatches, chooses, and sees what came of it" {
  tab = open_tab("/")
  tab.click("Hatch")
  expect heading(tab) == "The other egg" and tab.is_focused(css("h1"))
  expect tab.texts(css(".choice .name")) == ["Blood", "Reed"]
  expect tab.texts(css(".choice strong"))
    == ["heave the egg over the rim", "curl around the egg and keep it warm"]

  tab.click(css("#choose-wait"))
  expect tab.has_text(css("#outcome"), "The warblers call her Pip.")
    and tab.is_focused(css("#outcome"))
  tab.click("Go on")
  expect tab.texts(css(".eyebrow")) == ["I. Hunger · Day 4"]
  expect tab.has_text(css(".telling"), "Pip can barely make the noise of one.")
}

test "the deed that's done is the one on the button, every day" {
  set_time_limit(120s)
  stance = each(Stance.dare, Stance.wait)
  tab = open_after("")
  for today in scenes {
    (button, deed) = if stance == :dare {
      ("#choose-dare", today.dare)
    } else {
      ("#choose-wait", today.wait)
    }

    offered = tab.texts(css("{button} .slip"))
    expect tab.texts(css("{button} strong")) == [deed.action]
    tab.click(css(button))
    expect tab.texts(css(".slip")) == offered
    expect tab.texts(css("#outcome > p")) == [deed.outcome]
    tab.click("Go on")
  }
}

test "after three days nothing on the page names or tints an author" {
  tab = open_after("dd")
  expect tab.texts(css(".choice .name")) == ["Reed", "Blood"] and clues(tab) == 4
  play(tab, "d")
  for _ in 3..13 {
    expect clues(tab) == 0
    tab.click(css("#choose-dare"))
    expect clues(tab) == 0
    tab.click("Go on")
  }
}

test "a reload changes neither the wording nor the place" {
  tab = open_tab("/")
  tab.click("Hatch")
  play(tab, "wwdwwd")
  offered = tab.texts(css(".slip"))
  tab.reload()
  expect heading(tab) == "The forbidden caterpillar" and tab.texts(css(".slip")) == offered
  tab.click(css("#choose-wait"))
  tab.reload()
  expect tab.texts(css(".slip")) == [offered[1]] and tab.is_visible("Go on")
}

test "a life that an earlier version saved carries on, and stays gone once it's forgotten" {
  tab = open_saved(saved("dw"), area: :local)
  expect heading(tab) == "The crow"
  if each(false, true) {
    play(tab, "w")
    tab.reload()
    expect heading(tab) == "Three days of rain"
  }

  tab.click("Start over")
  tab.click("Forget this life")
  tab.reload()
  expect heading(tab) == "Two Voices in the Nest"
}

test "two tabs live the same life" {
  first = open_after("d")
  second = open_tab("/")
  play(first, "w")
  expect heading(second) == "The crow"
  second.click(css("#choose-dare"))
  expect first.has_text(css("#outcome"), "He remembers an appointment.")
}

test "a tab that has fallen behind can't decide a day that it hasn't shown" {
  tab = open_after("d")
  tab.store(:unsent, "bookmark", saved("dw"), is_heard: false)
  expect heading(tab) == "A mouth like a poppy"
  tab.click(css("#choose-dare"))
  expect tab.stored(:unsent, "bookmark") == saved("dw")
  expect heading(tab) == "The crow" and tab.count(css(".choice")) == 2
}

test "a tab that's still at the cover can't hatch over another's life" {
  tab = open_tab("/")
  tab.store(:unsent, "bookmark", saved("dw"), is_heard: false)
  tab.click("Hatch")
  expect tab.stored(:unsent, "bookmark") == saved("dw") and heading(tab) == "The crow"
}

test "a damaged bookmark opens at the cover, and the story can be read" {
  tab = open_saved(`{"seed":-1,"picks":["fly"]}`)
  tab.click("Hatch")
  expect heading(tab) == "The other egg"
}

test "the story can be read when the browser won't save it" {
  tab = open_tab("/")
  tab.set_storage_full(true)
  tab.click("Hatch")
  play(tab, "dw")
  expect heading(tab) == "The crow"
}

test "the picture shows what became of the other egg" {
  stance = each(Stance.dare, Stance.wait)
  tab = open_after("")
  expect tab.count(css(".stage .egg")) == 1 and tab.count(css(".pip")) == 0
  tab.click(css("#choose-{stance.name}"))
  pips = if stance == :wait { 1 } else { 0 }
  expect tab.count(css(".stage .egg")) == 0 and tab.count(css(".pip")) == pips
  tab.click("Go on")
  expect tab.count(css(".pip")) == pips
}

test "day 76 names the grey bird, if the reader met her" {
  (day_44, ending) = each(
    ("d", "The grey bird said nothing about when to go."),
    ("w", "and the berries with flies."),
  )
  tab = open_after("wwwwwwww{day_44}ww")
  expect tab.texts(css(".telling")).join("").ends_with(ending)
}

test "the prompt says when the voices stop giving their names" {
  tab = open_after("")
  for pick in ["d", "d", "w"] {
    expect tab.texts(css(".prompt")) == ["Two voices speak. Which will you follow?"]
    play(tab, pick)
  }

  for move in ["W", "w"] {
    expect tab.texts(css(".prompt"))
      == ["They have stopped giving their names. But you know them by now."]
    play(tab, move)
  }

  expect tab.texts(css(".prompt")) == ["Which will you follow?"]
}
