// The page's one piece of state: the reader's bookmark, which the browser keeps.
import storage
import widgets/dialog
import widgets/toasts
import ./rules/bookmark { Bookmark, Step }
import ./rules/saving { Request, grant }

const unhatched: Bookmark? = none

// Earlier versions of the page kept the bookmark here. It stands in until the next save.
live legacy = storage.slot("bookmark", unhatched)

// Unlike the ordinary area, :unsent outlasts a browser that's killed.
live saved = storage.slot("bookmark", @legacy.value, area: :unsent)

pub live mark = @saved.value

pub fn hatch() {
  save(@mark, :hatch(u32(Random.below(4_000_000_000))))
  show_new_page()
}

pub fn follow(step: Step) {
  seen = @mark else return
  is_granted = save(seen, :follow(step))
  if @mark == seen { return }

  match step {
    :doubt(_) if is_granted => Window.focus("answer")
    :choose(_) if is_granted => Window.focus("outcome")
    // This includes a tab that had fallen behind, which is now on a page that the reader hasn't
    // seen.
    else => show_new_page()
  }
}

pub action start_over() {
  skip if running

  seen = @mark
  is_sure = await dialog.confirm(
    "Go back into the egg?",
    detail: "This life will be forgotten. In the next, the voices may take different sides.",
    accept: "Forget this life",
    decline: "Keep it",
    is_destructive: true,
  )
  if is_sure { forget(seen) }
}

// `seen` is the bookmark as it was when the reader was asked, since another tab may have changed it
// while they made up their mind.
fn forget(seen: Bookmark?) {
  save(seen, :forget)
  if @mark is not none {
    toasts.show("Another tab has moved on, so nothing was forgotten.")
  }

  show_new_page()
}

fn save(seen: Bookmark?, request: Request) -> ignorable Bool {
  @saved.change(it => grant(edit it, seen, request))
}

fn show_new_page() {
  Window.focus("heading")
  Window.scroll("html", 0, 0)
}
