// That the pictures agree with the text. test/pictures.py measures the shapes in all of them.
import test_tabs { BoundingBox, BrowserTab, css, open_tab }
import ./helpers { open_after, play }

with test_tabs

test "no bird of the mob covers my head or my beak as I fly through them" {
  tab = open_after("wwwwwwwd", is_lingering: true)
  tab.set_reduced_motion(true)
  mob = tab.bounding_boxes(css(".stage .warbler"))
  expect mob.size == 6
  for part in tab.bounding_boxes(css(".cuckoo :is(circle.back, .beak)")) {
    expect not mob.any(bird => bird.overlaps(part))
  }
}

test "told to hold tight on day 22, I end the day with my feet on the reed" {
  tab = open_after("wwwwww", is_lingering: true)
  expect tab.texts(css(".slip strong")) == ["hold tight and beat your wings where you are"]
  expect tab.has_text(css("#outcome"), "still gripping the reed")
  expect tab.count(css(".cuckoo .beating")) == 2
  feet = tab.bounding_box(css(".cuckoo .legs"))
  expect feet.overlaps(tab.bounding_box(css(".figures .stem")))
}

fn is_inside(inner: BoundingBox, outer: BoundingBox) -> Bool {
  outer.x <= inner.x
    and inner.x + inner.width <= outer.x + outer.width
    and outer.y <= inner.y
    and inner.y + inner.height <= outer.y + outer.height
}

test "Pip is in the willow on day 22, near me on day 44 and asleep on day 63" {
  set_time_limit(120s)
  (day, letters) = each((22, "wwwww"), (44, "wwwwwwww"), (63, "wwwwwwwwww"))
  (width, height) = each((1280, 800), (390, 800))
  tab = open_after(letters)
  tab.resize(width, height)
  for is_decided in [false, true] {
    if is_decided { tab.press("2") }
    expect tab.count(css(".pip")) == 1
    pip = tab.bounding_box(css(".pip"))
    expect is_inside(pip, tab.bounding_box(css(".plate"))) and pip.width > 30.0
    expect tab.count(css(".pip .eyelid")) == if day == 63 { 1 } else { 0 }
    if day == 22 { expect is_inside(pip, tab.bounding_box(css(".fronds"))) }
    if day == 44 {
      me = tab.bounding_box(css(".cuckoo:not(.elder *)"))
      expect pip.overlaps(BoundingBox { ..me, width: me.width + pip.width })
    }
  }
}

test "the picture fills a laptop's left half, and has equal margins on a large upright screen" {
  set_time_limit(120s)
  tab = open_after("wwwww")
  tab.resize(1280, 800)
  expect tab.bounding_box(css(".stage"))
    == BoundingBox { x: 0.0, y: 0.0, width: 640.0, height: 800.0 }
  tab.resize(912, 1368)
  picture = tab.bounding_box(css(".stage"))
  expect picture.x == 0.0 and picture.width == 456.0 and picture.height.round() == 671.0
  margin_below = 1368.0 - picture.y - picture.height
  expect (picture.y - margin_below).abs() < 0.1
}

// In each window, the picture has this many of these parts, and its edge cuts none of them.
fn expect_whole(tab: BrowserTab, parts: Str, count: Int, windows: [(Int, Int)]) {
  for (width, height) in windows {
    tab.resize(width, height)
    boxes = tab.bounding_boxes(css(".stage :is({parts})"))
    expect boxes.size == count
    for frame in tab.bounding_boxes(css(".plate, .stage")) {
      expect boxes.all(box => is_inside(box, frame))
    }
  }
}

test "Pip is whole in the willow on large upright screens, as she is on the others" {
  set_time_limit(120s)
  tab = if each(false, true) {
    open_after(each("wwwwwd", "wwwwww"), is_lingering: true)
  } else {
    open_after("wwwww")
  }

  expect_whole(tab, ".pip", 1, [(912, 1368), (1024, 1366), (1080, 1800), (1280, 1600)])
  expect_whole(tab, ".pip", 1, [(1280, 800), (375, 667), (844, 390)])
}

test "my mother, the crow and the snail are in the picture on a tablet and on half a monitor" {
  set_time_limit(120s)
  windows = [(768, 1024), (960, 1000)]
  tab = open_after("www", is_lingering: true)
  expect_whole(tab, ".mother, .crow .iris", 2, windows)
  tab.click("Go on")
  expect_whole(tab, ".snail", 1, windows)
}

test "the cover's words are whole on a large upright screen" {
  set_time_limit(120s)
  expect_whole(open_tab("/"), ".murmur text", 2, [(912, 1368)])
}

test "my head is whole on a large upright screen, as I fly off on days 52 and 88" {
  set_time_limit(120s)
  tab = open_after(each("wwwwwwwwwd", "wwwwwwwwwwwwd", "wwwwwwwwwwwww"), is_lingering: true)
  expect_whole(tab, ".cuckoo:not(.far-off *) :is(circle.back, .beak)", 2, [(912, 1368)])
}

// How long the one parent in an outcome's picture is, from head to tail.
fn parents_length(letters: Str) -> F64 {
  open_after(letters, is_lingering: true).bounding_box(css(".warbler:not(.pip) .back")).width
}

test "if I lay flat on day 8, my mother is short of a tail on days 29, 37 and 52" {
  set_time_limit(120s)
  since = each("wwww", "wwwww", "wwwwwww")
  expect parents_length("www{since}") < 0.8 * parents_length("wwd{since}")
}

test "whatever I did on day 8, my father keeps his tail on days 17, 22 and 44" {
  set_time_limit(120s)
  since = each("ww", "www", "wwwwww")
  expect parents_length("www{since}") == parents_length("wwd{since}")
}

test "told to spread my wings on day 12, I sleep with them over the nest, and over Pip if I kept her" {
  set_time_limit(120s)
  (letters, pips) = each(("wwww", 1), ("dwww", 0))
  tab = open_after(letters, is_lingering: true)
  expect tab.texts(css(".slip strong")) == ["spread your wings over the nest and sleep"]
  expect tab.count(css(".cuckoo .eyelid")) == 1 and tab.count(css(".pip")) == pips
  nest = tab.bounding_box(css(".nest-wall"))
  wings = tab.bounding_boxes(css(".cuckoo :is(.wing, .far-wing)"))
  expect wings.any(wing => wing.x < nest.x)
  expect wings.any(wing => wing.x + wing.width > nest.x + nest.width)
  expect wings.all(wing => wing.y < nest.y and wing.overlaps(nest))
}

test "my mother brings a moth on day 37, and still a grub on day 52" {
  tab = open_after("wwwwwwww", is_lingering: true)
  expect tab.has_text(css("#outcome"), "puts a moth in your mouth")
  expect tab.count(css(".mother .moth .insect-wings")) == 1 and tab.count(css(".grub")) == 0
  tab.click("Go on")
  play(tab, "w")
  expect tab.has_text(css(".telling"), "one green grub")
  expect tab.count(css(".mother .grub")) == 1 and tab.count(css(".moth")) == 0
}
