// The ways that people press things, and the screens that they do it on.
import test_tabs { css, open_tab }
import ./helpers { heading, open_after, saved, turncoat }

with test_tabs

test "the story can be read with 1, 2 and Enter" {
  tab = open_after("")
  tab.press("2")
  expect tab.has_text(css("#outcome"), "The warblers call her Pip.")
  tab.press("1")
  expect tab.count(css(".progress .done")) == 1
  tab.press("enter")
  expect heading(tab) == "A mouth like a poppy"
  tab.press("enter")
  tab.press("1")
  expect tab.has_text(css("#outcome"), "It works beautifully.")
}

test "Enter goes on after a reload" {
  tab = open_after("ww")
  tab.press("1")
  tab.reload()
  expect heading(tab) == "The crow"
  tab.press("enter")
  expect heading(tab) == "Three days of rain"
}

test "Enter goes on after a click on the text or the picture" {
  tab = open_after("ww")
  tab.press("1")
  tab.click(css(each(".telling", "h1", ".slip", "#outcome > p", ".plate", ".progress")))
  expect heading(tab) == "The crow"
  tab.press("enter")
  expect heading(tab) == "Three days of rain"
}

test "Enter on a button presses that button, and does nothing else" {
  tab = open_after("ww")
  tab.press_in(css("#choose-wait"), "enter")
  expect tab.has_text(css("#outcome"), "She comes back without her tail")
  tab.press_in("Words you took", "enter")
  tab.press_in("Close", "enter")
  tab.press_in("Start over", "enter")
  tab.press_in("Keep it", "enter")
  expect heading(tab) == "The crow" and tab.count(css("dialog")) == 0
  tab.press_in("Go on", "enter")
  expect heading(tab) == "Three days of rain" and tab.count(css(".choice")) == 2
}

test "Enter presses the buttons on the cover and the guess too" {
  cover = open_tab("/")
  cover.press_in("Hatch", "enter")
  expect heading(cover) == "The other egg"
  last = open_after(turncoat)
  last.press_in("Mostly Reed", "enter")
  expect heading(last) == "You fly with the cuckoos"
}

test "a key that's held down neither skips an outcome nor decides the next day" {
  tab = open_after("ww")
  tab.focus(css("#choose-dare"))
  tab.key_down("enter")
  tab.key_repeat("enter")
  tab.key_up("enter")
  expect heading(tab) == "The crow"
  tab.key_down("1")
  tab.click("Go on")
  tab.key_repeat("1")
  expect heading(tab) == "Three days of rain" and tab.count(css(".choice")) == 2
}

test "a number pressed in a dialog decides nothing" {
  tab = open_after("w")
  tab.click("Words you took")
  tab.press("1")
  tab.press("escape")
  expect tab.count(css("dialog")) == 0 and tab.count(css(".choice")) == 2
}

test "a number that decides nothing leaves the focus where it was" {
  tab = open_after("w")
  tab.press("1")
  tab.press_in("Words you took", "2")
  tab.press("enter")
  expect heading(tab) == "A mouth like a poppy" and tab.count(css("dialog")) == 1
}

test "a tab that catches up shows the new day from its top" {
  tab = open_after("w")
  tab.resize(360, 640)
  tab.store(:unsent, "bookmark", saved("wwdwwwwd"), is_heard: false)
  tab.click(css("#choose-wait"))
  expect heading(tab) == "The grey bird"
  expect not tab.bounding_box(css("h1")).overlaps(tab.bounding_box(css(".plate")))
  expect tab.is_focused(css("h1"))
}

test "the second half of a double click doesn't answer the page that comes next" {
  tab = open_tab("/")
  tab.resize(1280, 720)
  pressed = tab.bounding_box("Hatch")
  tab.double_click("Hatch")
  expect heading(tab) == "The other egg" and tab.count(css(".choice")) == 2

  // This is what makes it a fair test: a choice has arrived under the pointer.
  beneath = tab.bounding_box(css("#choose-wait"))
  expect beneath.y < pressed.y + pressed.height / 2.0 < beneath.y + beneath.height

  tab.double_click(css("#choose-wait"))
  expect tab.is_visible("Go on") and tab.count(css(".progress .done")) == 1
  tab.double_click("Go on")
  expect heading(tab) == "A mouth like a poppy" and tab.count(css(".choice")) == 2
}

test "a doubt can be made from the keyboard, and a held Enter does no more than that" {
  tab = open_after("wwd")
  tab.focus(css("#choose-dare"))
  tab.press("tab")
  expect tab.is_focused(css("#doubt-dare"))
  tab.key_down("enter")
  tab.key_repeat("enter")
  tab.key_up("enter")
  expect tab.is_focused(css("#answer")) and tab.stored(:unsent, "bookmark") == saved("wwdD")
  tab.press("tab")
  expect tab.is_focused(css("#choose-wait"))
}

test "a double click on a doubt spends one and chooses nothing" {
  set_time_limit(120s)
  (width, height) = each((1280, 800), (360, 640))
  (button, doubt) = each(("#doubt-dare", "D"), ("#doubt-wait", "W"))
  past = each("wwd", "wwdw")
  tab = open_after(past)
  tab.resize(width, height)
  tab.focus(css(button))
  pressed = tab.bounding_box(css(button))
  tab.double_click(css(button))
  expect tab.stored(:unsent, "bookmark") == saved("{past}{doubt}")
  expect not tab.overflows_horizontally(css("html"))

  // This is what makes it a fair test: once it's signed, the dare has grown under the pointer.
  if past == "wwdw" and doubt == "D" and width == 1280 {
    expect tab.bounding_box(css("#choose-dare")).overlaps(pressed)
  }
}

test "the cover, a day and the ending all fit a small phone" {
  set_time_limit(120s)
  tab = open_tab("/")
  tab.resize(320, 600)
  expect not tab.overflows_horizontally(css("html"))
  tab.click("Hatch")
  expect not tab.overflows_horizontally(css("html"))
  ending = open_after(turncoat)
  ending.resize(320, 600)
  ending.click("Mostly Reed")
  expect not ending.overflows_horizontally(css("html"))
}

test "pressing things at random breaks nothing" {
  set_time_limit(180s)
  open_after("wwdwwwwdww").run_random_steps(40)
}
