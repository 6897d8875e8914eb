// The page's one piece of state: the reader's bookmark, which the browser keeps.
import storage
import ./rules/bookmark { Bookmark, Step }

const unhatched: Bookmark? = none

live saved = storage.slot("bookmark", unhatched)

pub live mark = @saved.value

pub fn hatch() {
  seed = u32(Random.below(4_000_000_000))
  @saved.change(it => if it is none { it = Bookmark { seed } })
  show_new_page()
}

pub fn follow(step: Step) {
  seen = @mark else return

  // If another tab has moved on, this step answers a page that's no longer the reader's.
  @saved.change(it => if edit it is some(latest) and latest == seen { latest.follow(step) })
  if step is :choose(_) { Window.focus("outcome") } else { show_new_page() }
}

pub fn forget() {
  @saved.set(none)
  show_new_page()
}

fn show_new_page() {
  Window.focus("heading")
  Window.scroll("html", 0, 0)
}
