// What a tab may do to the saved bookmark, which other tabs can change behind its back.
import ./bookmark { Bookmark, Step, after }

pub type Request = hatch(seed: u32) | follow(Step) | forget

// `seen` is the bookmark that the reader was looking at when they made the request.
pub fn grant(edit saved: Bookmark?, seen: Bookmark?, request: Request) -> Bool {
  // The reader never loses a life, a choice, a doubt or a guess, unless they asked to forget just
  // that.
  claim if old saved is some(before) and not (request is :forget and seen == before) {
    saved is some(kept) and carries_on(kept, before)
  }

  // A request is granted just when it answers the page that's saved.
  claim result == (old saved == seen)
  claim if not result { saved == old saved }
  claim if result {
    match (seen, request) {
      (none, :hatch(seed)) => saved == Bookmark { seed }
      (some(mark), :follow(step)) => saved == after(mark, step)
      (_, :forget) => saved is none
      else => saved == seen
    }
  }

  if saved != seen { return false }
  match request {
    :hatch(seed) => if saved is none { saved = Bookmark { seed } }
    :follow(step) => if edit saved is some(mark) { mark.follow(step) }
    :forget => saved = none
  }

  true
}

spec fn carries_on(later: Bookmark, earlier: Bookmark) -> Bool {
  later.seed == earlier.seed
    and later.picks.size >= earlier.picks.size
    and later.picks[..earlier.picks.size] == earlier.picks
    and later.doubts.size >= earlier.doubts.size
    and later.doubts[..earlier.doubts.size] == earlier.doubts
    and (earlier.guess is none or later.guess == earlier.guess)
}
