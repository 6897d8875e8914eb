// Where the focus is, which is all that a reader with a keyboard has to go by.
import test_tabs { css }
import ./helpers { open_after, open_saved, saved, turncoat }

with test_tabs

type Screen = cover | early_day | late_day | outcome | guessing | ending

fn saved_at(screen: Screen) -> Text {
  match screen {
    :cover => "null"
    :early_day => saved("w")
    :late_day => saved("wwdwwwwd")
    :outcome => saved("wwdwwwwdw", is_lingering: true)
    :guessing => saved(turncoat)
    :ending => saved(turncoat, guess: :reed)
  }
}

// The last button on each screen, or the link that's in its place.
table last_control(screen: Screen) -> Str {
  :early_day or :late_day       => "#choose-wait"
  :guessing                     => ".guess:last-child"
  :cover or :outcome or :ending => ".onward"
}

// The tab is at `shown`, and hasn't heard that what's saved is `latest`.
fn expect_focus_after_press(shown: Screen, latest: Screen, is_number: Bool) {
  tab = open_saved(saved_at(shown))
  tab.store(:unsent, "bookmark", saved_at(latest), is_heard: false)
  before = tab.screen()
  control = css(last_control(shown))
  tab.press_in(control, if is_number { "1" } else { "enter" })

  if shown == latest and shown is :early_day | :late_day {
    expect tab.is_focused(css("#outcome"))
  } else if tab.screen() == before {
    expect tab.is_focused(control)
  } else {
    expect tab.is_focused(css("h1"))
  }
}

// The ending is tested apart, because its chart needs Chromium, which is slower.
const before_the_ending = Screen.all.filter(screen => screen != :ending)

test "a press moves the focus to what's new on the page, or else leaves it alone" {
  set_time_limit(120s)
  expect_focus_after_press(each(before_the_ending), each(before_the_ending), each(false, true))
}

test "a press in a tab that has missed the ending moves the focus only to what's new" {
  set_time_limit(120s)
  expect_focus_after_press(each(before_the_ending), :ending, each(false, true))
}

test "a number pressed at the ending moves the focus only to what's new" {
  set_time_limit(120s)
  expect_focus_after_press(:ending, each(Screen.all), true)
}

test "going back to the toolbar in a narrow window brings it out from under the picture" {
  tab = open_after("wwdwwwwd")
  tab.resize(360, 640)
  for _ in 0..4 { tab.press("tab") }
  for _ in 0..3 { tab.press("shift+tab") }
  expect tab.is_focused("Words you took")
  expect not tab.bounding_box("Words you took").overlaps(tab.bounding_box(css(".plate")))
}

test "the answer to a doubt takes the focus, and is in plain sight" {
  set_time_limit(120s)
  tab = open_after("wwdwwwwd")
  (width, height) = each((320, 640), (700, 360))
  tab.resize(width, height)
  tab.press_in(css(each("#doubt-dare", "#doubt-wait")), "enter")
  reply = tab.bounding_box(css("#answer:focus .reply"))
  expect not reply.overlaps(tab.bounding_box(css(".plate")))
  expect 0.0 <= reply.y and reply.y + reply.height <= F64(height)
}

test "whatever Tab or Shift+Tab reaches is in plain sight, in a window of any shape" {
  set_time_limit(120s)
  tab = open_saved(saved_at(each(Screen.all)))

  // The picture is above the text in the first three, and stays there in all but the first.
  (width, height) = each((320, 480), (320, 640), (640, 700), (700, 360))
  tab.resize(width, height)
  controls = tab.count(css(".leaf :is(a, button)"))
  for press in 1..2 * controls {
    tab.press(if press <= controls { "tab" } else { "shift+tab" })
    focused = tab.bounding_box(css(".leaf :focus"))
    expect not focused.overlaps(tab.bounding_box(css(".plate")))
    expect 0.0 < focused.y + focused.height / 2.0 < F64(height)
  }
}
