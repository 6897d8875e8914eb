// The row of eggs, and starting over.
import test_tabs { css, open_tab }
import ./helpers { heading, open_after, play, saved, turncoat }

with test_tabs

const refusal = "Another tab has moved on, so nothing was forgotten."

test "the row of eggs counts the choices made" {
  tab = open_after("wwd")
  expect tab.count(css(".progress span")) == 13 and tab.count(css(".progress .done")) == 3
  tab.click(css("#choose-dare"))
  expect tab.attribute(css(".progress"), "aria-label") == "4 of 13 choices made"
}

test "starting over asks first, and forgets the life only if the reader agrees" {
  tab = open_after("wwd")
  tab.click("Start over")
  tab.click("Keep it")
  expect heading(tab) == "Three days of rain"
  tab.click("Start over")
  tab.click("Forget this life")
  expect heading(tab) == "Two Voices in the Nest" and tab.is_focused(css("h1"))
  expect not tab.is_visible(refusal)
  tab.reload()
  tab.click("Hatch")
  expect heading(tab) == "The other egg" and tab.count(css(".progress .done")) == 0
}

test "Escape closes the question about starting over, and keeps the life" {
  tab = open_after("wwd")
  tab.click("Start over")
  expect tab.is_visible("Go back into the egg?")
  tab.press("escape")
  expect tab.count(css("dialog")) == 0 and heading(tab) == "Three days of rain"
  tab.reload()
  expect heading(tab) == "Three days of rain"
}

test "a question that's left open can't forget the life that another tab has since hatched" {
  first = open_after("d")
  first.click("Start over")
  second = open_tab("/")
  second.click("Start over")
  second.click("Forget this life")
  second.click("Hatch")
  play(second, "wwd")
  first.click("Forget this life")
  expect heading(second) == "Three days of rain" and heading(first) == "Three days of rain"
  expect first.is_visible(refusal) and not second.is_visible(refusal)
}

test "a tab that has fallen behind can't forget choices that it hasn't shown" {
  tab = open_after("w")
  tab.store(:unsent, "bookmark", saved(turncoat), is_heard: false)
  tab.click("Start over")
  tab.click("Forget this life")
  expect tab.stored(:unsent, "bookmark") == saved(turncoat)
  expect heading(tab) == "Whose child have you been?" and tab.is_visible(refusal)

  // It has caught up now.
  tab.click("Start over")
  tab.click("Forget this life")
  expect heading(tab) == "Two Voices in the Nest"
}

test "a life that the browser won't save can still be forgotten" {
  tab = open_after("d")
  tab.set_storage_full(true)
  play(tab, "ww")
  expect heading(tab) == "Three days of rain"
  tab.click("Start over")
  tab.click("Forget this life")
  tab.click("Hatch")
  expect heading(tab) == "The other egg"
}

test "a second life has a new seed, and its own guess" {
  set_time_limit(120s)
  tab = open_after(turncoat)
  tab.click("Mostly Reed")
  tab.click("Hatch again")
  tab.click("Forget this life")
  expect tab.count(css("#reprint")) == 0
  tab.click("Hatch")
  expect not (tab.stored(:unsent, "bookmark") else "").contains(`"seed":1,`)
  play(tab, turncoat)
  expect heading(tab) == "Whose child have you been?"
}
