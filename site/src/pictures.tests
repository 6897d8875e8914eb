// That the pictures agree with the text. test/pictures.py measures the shapes in all of them.
import test_tabs { BrowserTab, css }
import ./helpers { open_after }

with test_tabs

// The page that shows what came of the last of these days.
fn open_outcome(letters: Str) -> BrowserTab {
  tab = open_after(letters[..letters.size - 1])
  tab.press(if letters.ends_with("d") { "1" } else { "2" })
  tab
}

test "no bird of the mob covers my head or my beak as I fly through them" {
  tab = open_outcome("wwwwwwwd")
  tab.set_reduced_motion(true)
  mob = tab.bounding_boxes(css(".stage .warbler"))
  expect mob.size == 6
  for part in tab.bounding_boxes(css(".cuckoo :is(circle.back, .beak)")) {
    expect not mob.any(bird => bird.overlaps(part))
  }
}
