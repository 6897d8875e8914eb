// That the pictures agree with the text. test/pictures.py measures the shapes in all of them.
import test_tabs { BrowserTab, css }
import ./helpers { open_after }

with test_tabs

// The page that shows what came of the last of these days.
fn open_outcome(letters: Str) -> BrowserTab {
  tab = open_after(letters[..letters.size - 1])
  tab.press(if letters.ends_with("d") { "1" } else { "2" })
  tab
}

test "no bird of the mob covers my head or my beak as I fly through them" {
  tab = open_outcome("wwwwwwwd")
  tab.set_reduced_motion(true)
  mob = tab.bounding_boxes(css(".stage .warbler"))
  expect mob.size == 6
  for part in tab.bounding_boxes(css(".cuckoo :is(circle.back, .beak)")) {
    expect not mob.any(bird => bird.overlaps(part))
  }
}

test "told to hold tight on day 22, I end the day with my feet on the reed" {
  tab = open_outcome("wwwwww")
  expect tab.texts(css(".slip strong")) == ["hold tight and beat your wings where you are"]
  expect tab.has_text(css("#outcome"), "still gripping the reed")
  expect tab.count(css(".cuckoo .beating")) == 2
  feet = tab.bounding_box(css(".cuckoo .legs"))
  expect feet.overlaps(tab.bounding_box(css(".figures .stem")))
}
