// The page's one piece of state: the reader's bookmark, which the browser keeps.
import storage
import ./rules/bookmark { Bookmark, Step }
import ./rules/saving { Request, grant }

const unhatched: Bookmark? = none

live saved = storage.slot("bookmark", unhatched)

pub live mark = @saved.value

pub fn hatch() {
  save(@mark, :hatch(u32(Random.below(4_000_000_000))))
  show_new_page()
}

pub fn follow(step: Step) {
  seen = @mark else return
  save(seen, :follow(step))
  if step is :choose(_) { Window.focus("outcome") } else { show_new_page() }
}

pub fn forget() {
  save(@mark, :forget)
  show_new_page()
}

fn save(seen: Bookmark?, request: Request) { @saved.change(it => grant(edit it, seen, request)) }

fn show_new_page() {
  Window.focus("heading")
  Window.scroll("html", 0, 0)
}
