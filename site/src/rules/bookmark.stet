// Where a reader has got to. It's all that gets saved, and the life is worked out again from it.
import json { Json }
import ./life { Life, replay }
import ./scene { Stance }
import ./suggestion { Offer, Turn }
import ./voices { Voice }

pub data Bookmark is Json {
  seed: u32,
  picks: List<Stance> = [],
  // Whether the reader is still looking at what came of the latest pick.
  is_lingering: Bool = false,
  // Which voice the reader believed that they had followed more. It decides nothing.
  guess: Voice? = none,
}

// Days count from 0.
pub type Stage =
  | choosing(day: Int, offer: Offer)
  | outcome(day: Int, turn: Turn)
  | guessing
  | ending(family: Voice, guess: Voice)

pub type Step = choose(Stance) | go_on | guess(Voice)

pub fn Bookmark.life(self) -> Life { replay(@seed, @picks) }

pub fn Bookmark.stage(self) -> Stage {
  life = @life()
  if @is_lingering and life.turns.last() is some(turn) {
    return :outcome(life.turns.size - 1, turn)
  }

  if life.offer() is some(offer) { return :choosing(life.turns.size, offer) }
  guess = @guess else return :guessing
  :ending(life.family() else panic("a life with no offer is over"), guess)
}

// A step that doesn't belong to the present stage does nothing.
pub fn Bookmark.follow(edit self, step: Step) {
  claim @seed == old @seed
  claim @picks == old @picks or (step is :choose(pick) and @picks == old @picks + [pick])

  match (@stage(), step) {
    (:choosing(_, _), :choose(pick)) => {
      @picks.push(pick)
      @is_lingering = true
    }
    (:outcome(_, _), :go_on) => @is_lingering = false
    (:guessing, :guess(voice)) => @guess = voice
    else => {}
  }
}

test "a day can't be decided twice, or skipped" {
  var mark = Bookmark { seed: 1 }
  mark.follow(:go_on)
  expect mark.stage() is :choosing(0, _)
  mark.follow(:choose(:wait))
  mark.follow(:choose(:dare))
  expect mark.picks == [:wait] and mark.stage() is :outcome(0, _)
  mark.follow(:go_on)
  expect mark.stage() is :choosing(1, _)
}
