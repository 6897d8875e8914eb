import test_tabs { css }
import ./helpers { heading, open_after, turncoat }

with test_tabs

test "the ending goes by the true authors, whatever the reader guesses" {
  tab = open_after(turncoat)
  expect heading(tab) == "Whose child have you been?" and tab.count(css(".tally")) == 0
  tab.click("Mostly Reed")
  expect heading(tab) == "You fly with the cuckoos"
  expect tab.is_visible("You thought that it was mostly Reed. It was Blood.")
  expect tab.has_text(css(".arrival"), "you lean after them")
  expect tab.has_text(css(".sister"), "Pip is telling everyone")
  expect tab.attribute(css(".stage"), "aria-label") == "A cuckoo crosses the sea among cuckoos."

  // Blood was disguised on the fourth to the eleventh choices. Reed was losing for the last two,
  // but had nothing to borrow, since this reader never accepted a word of Blood's own.
  expect tab.texts(css(".tally dt")) == ["Followed Blood", "Followed Reed", "Disguises that worked"]
  expect tab.texts(css(".tally dd")) == ["7", "6", "6 of 8"]
  tab.reload()
  expect tab.is_visible("You thought that it was mostly Reed. It was Blood.")
}

test "a reader who followed Blood only over the egg flies with the warblers, without Pip" {
  tab = open_after("dwdwwddwddwdw")
  tab.click("Mostly Reed")
  expect heading(tab) == "You fly with the warblers"
  expect tab.is_visible("You thought that it was mostly Reed, and you were right.")
  expect tab.has_text(css(".arrival"), "No cuckoo has ever gone this way.")
  expect tab.has_text(css(".sister"), "There is a gap in the flock")
  expect tab.texts(css(".tally dd")) == ["1", "12", "0 of 9"]
}
