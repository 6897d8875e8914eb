// Where a reader has got to. It's all that gets saved, and the life is worked out again from it.
import json { Json }
import ../story/story { scenes }
import ./doubt { Doubt }
import ./life { Life, a_doubt_waits_for_its_day, lived_through, replay }
import ./scene { Stance }
import ./suggestion { Offer, Turn, times_followed }
import ./voices { Voice }

pub data Bookmark is Json {
  seed: u32,
  picks: List<Stance> = [],
  // Whether the reader is still looking at what came of the latest pick.
  is_lingering: Bool = false,
  // Which voice the reader believed that they had followed more. It decides nothing.
  guess: Voice? = none,
  doubts: List<Doubt> = [],
}

// Days count from 0.
pub type Stage =
  | choosing(day: Int, offer: Offer)
  | outcome(day: Int, turn: Turn)
  | guessing
  | ending(family: Voice, guess: Voice)

pub type Step = doubt(Stance) | choose(Stance) | go_on | guess(Voice)

pub fn Bookmark.life(self) -> Life {
  claim result == lived_through(@seed, @picks, @doubts)

  replay(@seed, @picks, doubts: @doubts)
}

// What the page shows. Its offer, its turn and its family are all the life's own.
pub fn Bookmark.stage(self) -> Stage {
  claim never panics
  claim (result is :outcome(_, _)) == (@is_lingering and not @picks.is_empty())
  claim match result {
    :choosing(day, offer) => day == @picks.size and @life().offer() == offer
    :outcome(day, turn) => day == @life().turns.size - 1 and @life().turns.last() == turn
    :guessing => @life().is_over() and @guess is none
    :ending(family, guess) => @life().family() == family and @guess == guess
  }

  life = @life()
  if @is_lingering and life.turns.last() is some(turn) {
    return :outcome(life.turns.size - 1, turn)
  }

  if life.offer() is some(offer) { return :choosing(life.turns.size, offer) }
  guess = @guess else return :guessing
  :ending(life.family() else panic("a life with no offer is over"), guess)
}

// A step that doesn't belong to the present stage, or that the life doesn't allow, does nothing.
pub fn Bookmark.follow(edit self, step: Step) {
  claim @seed == old @seed
  claim @picks == old @picks or (step is :choose(pick) and @picks == old @picks + [pick])
  claim match ((old self).stage(), step) {
    (:choosing(day, _), :doubt(stance)) if (old self).life().can_doubt() => {
      @doubts == old @doubts + [Doubt { day, stance }]
        and self == Bookmark { ..old self, doubts: @doubts }
    }
    (:choosing(_, _), :choose(pick)) if not (old self).life().is_withdrawn(pick) => {
      @picks == old @picks + [pick]
        and self == Bookmark { ..old self, picks: @picks, is_lingering: true }
    }
    (:outcome(_, _), :go_on) => self == Bookmark { ..old self, is_lingering: false }
    (:guessing, :guess(voice)) => self == Bookmark { ..old self, guess: voice }
    else => self == old self
  }

  // A doubt changes nothing that has been shown, and is spent on the suggestion that was asked
  // about.
  claim if step is :doubt(stance) {
    before = (old self).life()
    @life().turns == before.turns
      and @stage() == (old self).stage()
      and if @stage() is :choosing(_, _) and before.can_doubt() {
        @life().doubt == stance and @life().doubts_left() == before.doubts_left() - 1
      }
  }

  match (@stage(), step) {
    (:choosing(day, _), :doubt(stance)) if @life().can_doubt() => {
      @doubts.push(Doubt { day, stance })
      proof a_doubt_waits_for_its_day(@seed, @picks, old @doubts, @doubts, Doubt { day, stance })
    }
    (:choosing(_, _), :choose(pick)) if not @life().is_withdrawn(pick) => {
      @picks.push(pick)
      @is_lingering = true
    }
    (:outcome(_, _), :go_on) => @is_lingering = false
    (:guessing, :guess(voice)) => @guess = voice
    else => {}
  }
}

pub spec fn after(mark: Bookmark, step: Step) -> Bookmark {
  var next = mark
  next.follow(step)
  next
}

// The life is worked out afresh after each choice. That never swaps the offer that the reader was
// looking at, or rewords an earlier day.
pub proof fn a_choice_takes_what_was_shown(mark: Bookmark, pick: Stance) {
  claim if mark.stage() is :choosing(day, offer) and not mark.life().is_withdrawn(pick) {
    next = after(mark, :choose(pick))
    turn = Turn { offer, pick, doubt: mark.life().doubt }
    next.life().turns == mark.life().turns + [turn] and next.stage() == :outcome(day, turn)
  }
}

// Whichever voice the reader guesses, the ending gives them the one that they followed more.
pub proof fn a_guess_decides_nothing(mark: Bookmark, guess: Voice) {
  claim after(mark, :guess(guess)).life() == mark.life()
  claim if mark.stage() is :guessing {
    turns = mark.life().turns
    after(mark, :guess(guess)).stage() is :ending(family, _)
      and times_followed(turns, family) > times_followed(turns, family.rival())
  }
}

// The family is never told early, even by a bookmark that was edited to hold a guess.
pub proof fn the_ending_comes_last(mark: Bookmark) {
  claim if mark.stage() is :guessing | :ending(_, _) { mark.picks.size >= scenes.size }
}

test "a day can't be decided twice, or skipped" {
  var mark = Bookmark { seed: 1 }
  mark.follow(:go_on)
  expect mark.stage() is :choosing(0, _)
  mark.follow(:choose(:wait))
  mark.follow(:choose(:dare))
  expect mark.picks == [:wait] and mark.stage() is :outcome(0, _)
  mark.follow(:go_on)
  expect mark.stage() is :choosing(1, _)
}

test "a guess is taken once, and only after the last outcome" {
  var mark = Bookmark { seed: 1, picks: List.filled(13, Stance.dare), is_lingering: true }
  mark.follow(:guess(:blood))
  mark.follow(:go_on)
  mark.follow(:choose(:wait))
  expect mark.picks.size == 13 and mark.stage() is :guessing
  mark.follow(:guess(:reed))
  mark.follow(:guess(:blood))
  expect mark.stage() == :ending(:blood, :reed)
}

test "a doubt is taken only on an unsigned day that's still to be decided, and only once" {
  var mark = Bookmark { seed: 1, picks: [:wait, :wait] }
  mark.follow(:doubt(:dare))
  mark.follow(:choose(:dare))
  mark.follow(:doubt(:dare))
  expect mark.doubts.is_empty()
  mark.follow(:go_on)
  mark.follow(:doubt(:wait))
  mark.follow(:doubt(:dare))
  expect mark.doubts == [Doubt { day: 3, stance: :wait }] and mark.life().doubts_left() == 2

  // That wronged Reed, so only the dare is left.
  mark.follow(:choose(:wait))
  expect mark.stage() is :choosing(3, _)
  mark.follow(:choose(:dare))
  expect mark.stage() is :outcome(3, turn) and turn.doubt == :wait
}
