// Where a reader has got to. It's all that gets saved, and the life is worked out again from it.
import json { Json }
import ./life { Life, replay }
import ./scene { Stance }
import ./suggestion { Offer, Turn }

pub data Bookmark is Json {
  seed: u32,
  picks: List<Stance> = [],
  // Whether the reader is still looking at what came of the latest pick.
  is_lingering: Bool = false,
}

// Days count from 0.
pub type Stage = choosing(day: Int, offer: Offer) | outcome(day: Int, turn: Turn) | over

pub type Step = choose(Stance) | go_on

pub fn Bookmark.life(self) -> Life { replay(@seed, @picks) }

pub fn Bookmark.stage(self) -> Stage {
  life = @life()
  if @is_lingering and life.turns.last() is some(turn) {
    return :outcome(life.turns.size - 1, turn)
  }

  if life.offer() is some(offer) { :choosing(life.turns.size, offer) } else { :over }
}

// A step that doesn't belong to the present stage does nothing.
pub fn Bookmark.follow(edit self, step: Step) {
  claim @seed == old @seed
  claim @picks == old @picks or (step is :choose(pick) and @picks == old @picks + [pick])

  match (@stage(), step) {
    (:choosing(_, _), :choose(pick)) => {
      @picks.push(pick)
      @is_lingering = true
    }
    (:outcome(_, _), :go_on) => @is_lingering = false
    else => {}
  }
}

test "a day can't be decided twice, or skipped" {
  var mark = Bookmark { seed: 1 }
  mark.follow(:go_on)
  expect mark.stage() is :choosing(0, _)
  mark.follow(:choose(:wait))
  mark.follow(:choose(:dare))
  expect mark.picks == [:wait] and mark.stage() is :outcome(0, _)
  mark.follow(:go_on)
  expect mark.stage() is :choosing(1, _)
}
