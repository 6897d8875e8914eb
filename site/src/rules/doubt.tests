import random
import ../helpers { bookmark_after }
import ./bookmark { Bookmark }
import ./life { Life, replay }
import ./answer { answer_on }
import ./loan { loans }
import ./words_taken { FirstTaking, first_taking }
import ./suggestion { Offer }

fn lived(letters: Str, seed: u32 = 1) -> Life { bookmark_after(letters, seed: seed).life() }

fn offer_after(letters: Str) -> Offer { lived(letters).offer() else panic("the summer is over") }

test "a catch strikes off what was borrowed, and the loser takes something else" {
  turns = lived("wwdDw").turns
  expect Phrase.all.filter(phrase => past_strike_day(phrase, turns) == 3) == [:great_chick]
  expect offer_after("wwdw").dare.pet_name == :great_chick
  expect offer_after("wwdDw").dare.pet_name is :dear_heart | :little_one
}

test "following the owner restores a phrase on the day of its catch, but following the thief doesn't" {
  (pick, pet_name_struck) = each(("w", false), ("d", true))
  turns = lived("wwdwD{pick}").turns
  expect (past_strike_day(:great_chick, turns) == 4) == pet_name_struck
  expect past_strike_day(:feathers_up, turns) == 4
}

test "a loser with nothing left to borrow keeps its own words" {
  expect offer_after("wwdwwww").dare.reason == :feathers_up
  expect offer_after("wwdwDwww").dare.reason == :no_permission
}

test "a doubt is answered by the true author, and traced before the day is decided" {
  caught = lived("wwdD")
  expect answer_on(caught, 2) is none
  expect answer_on(caught, 3) is some(answer)
    and answer.voice == :blood
    and answer.finding == :caught
  expect loans(caught, 3, :dare).map(loan => (loan.phrase, loan.day)) == [(Phrase.great_chick, 1)]
  expect answer_on(lived("wwdW"), 3) is some(hurt)
    and hurt.voice == :reed
    and hurt.finding == :wronged

  // Choosing doesn't reword the answer.
  expect answer_on(lived("wwdDwDw"), 3) == answer_on(caught, 3)
}

// A reader who picks at random, and asks about a suggestion on one day in three.
fn doubter(seed: u32) -> Life {
  var dice = random.new(seed), mark = Bookmark { seed }
  while mark.stage() is :choosing(_, _) {
    if dice.below(3) == 0 { mark.follow(:doubt(Stance.all[dice.below(2)])) }
    mark.follow(:choose(Stance.all[dice.below(2)]))
    mark.follow(:go_on)
  }

  mark.life()
}

// This keeps the books a day at a time, as the ticket tells it, and shares no helper with the
// rules.
test "striking, restoring and tracing agree with a plain ledger" {
  set_time_limit(120s)
  var caught_again = 0, own_words_left_struck = 0
  for seed in 0..1500 {
    life = doubter(u32(seed))
    var struck = Map<Phrase, Int>(), sources = Map<Phrase, Int>(), ever_struck = Set<Phrase>()
    for day, turn in life.turns {
      for (stance, said) in [(Stance.dare, turn.offer.dare), (Stance.wait, turn.offer.wait)] {
        borrowed = said.phrases().filter(phrase => phrase.owner != said.author)
        expect not borrowed.any(phrase => struck.has(phrase))
        expect loans(life, day, stance).map(loan => (loan.phrase, loan.day))
          == borrowed.map(phrase => (phrase, sources[phrase]))
      }

      if turn.doubt is some(stance) {
        doubted = turn.offer.suggestion(stance)
        for phrase in doubted.phrases().filter(it => it.owner != doubted.author) {
          if ever_struck.has(phrase) { caught_again += 1 }
          ever_struck.add(phrase)
          struck[phrase] = day
        }
      }

      followed = turn.offer.suggestion(turn.pick)
      for phrase in followed.phrases() {
        if not sources.has(phrase) { sources[phrase] = day }
        if phrase.owner != followed.author or not struck.has(phrase) { continue }
        if turn.doubt == turn.pick {
          own_words_left_struck += 1
        } else {
          _ = struck.swap_remove(phrase)
          sources[phrase] = day
        }
      }

      for phrase in Phrase.all {
        expect past_strike_day(phrase, life.turns[..day + 1]) == struck.get(phrase)
      }
    }
  }

  // This is what makes it a fair test: the rare cases did come up.
  expect caught_again > 0 and own_words_left_struck > 0
}

test "a restoring moves a phrase's later loans, but not its first taking" {
  life = lived("wwdwDwww")
  expect loans(life, 7, :dare).any(loan => loan.phrase == :great_chick and loan.day == 4)
  expect first_taking(:great_chick, life, false) == FirstTaking { day: 1, voice: :reed }
}

// A phrase's line is written once, when it's first taken, and every later day has to agree with it.
test "first takings agree with a plain ledger, and name only the signed until the ending" {
  set_time_limit(120s)
  var named_by_catch = 0, unnamed_despite_doubt = 0
  for seed in 0..300 {
    life = doubter(u32(seed))
    var so_far = Life(u32(seed)), shown = Map<Phrase, FirstTaking>()
    for day, turn in life.turns {
      if turn.doubt is some(stance) { so_far.call_out(stance) }
      so_far.choose(turn.pick)
      for phrase in turn.offer.suggestion(turn.pick).phrases() {
        if shown.has(phrase) { continue }
        is_signed = day < 3 or turn.doubt == turn.pick
        shown[phrase] = FirstTaking { day, voice: if is_signed { phrase.owner } else { none } }
        if turn.doubt == turn.pick { named_by_catch += 1 }
        if turn.doubt == turn.pick.opposite() { unnamed_despite_doubt += 1 }
      }

      for phrase in Phrase.all {
        expect first_taking(phrase, so_far, false) == shown.get(phrase)
      }
    }

    for phrase, first in shown {
      expect first_taking(phrase, life, true) == FirstTaking { ..first, voice: phrase.owner }
    }
  }

  // This is what makes it a fair test: phrases were first taken after both kinds of doubt.
  expect named_by_catch > 0 and unnamed_despite_doubt > 0
}

test "up to and including the day of its first catch, a life reads as if it had no doubts" (
  seed: u32,
) {
  turns = doubter(seed).turns
  trusting = replay(seed, turns.map(turn => turn.pick)).turns
  for day, turn in turns {
    expect turn.offer == trusting[day].offer
    if turn.doubt is some(stance) and turn.offer.suggestion(stance).is_disguised() { break }
  }
}
