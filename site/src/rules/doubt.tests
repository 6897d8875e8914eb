import ../helpers { doubters_life, life_after }
import ./answer { answer_on }
import ./life { replay }
import ./loan { loans }
import ./suggestion { Offer }

fn offer_after(letters: Str) -> Offer {
  life_after(letters).offer() else panic("the summer is over")
}

test "a catch strikes off what was borrowed, and the loser takes something else" {
  turns = life_after("wwdDw").turns
  expect Phrase.all.filter(phrase => past_strike_day(phrase, turns) == 3) == [:great_chick]
  expect offer_after("wwdw").dare.pet_name == :great_chick
  expect offer_after("wwdDw").dare.pet_name is :dear_heart | :little_one
}

test "following the owner restores a phrase on the day of its catch, but following the thief doesn't" {
  (pick, pet_name_struck) = each(("w", false), ("d", true))
  turns = life_after("wwdwD{pick}").turns
  expect (past_strike_day(:great_chick, turns) == 4) == pet_name_struck
  expect past_strike_day(:feathers_up, turns) == 4
}

test "a loser with nothing left to borrow keeps its own words" {
  expect offer_after("wwdwwww").dare.reason == :feathers_up
  expect offer_after("wwdwDwww").dare.reason == :no_permission
}

test "a doubt is answered by the true author, and traced before the day is decided" {
  caught = life_after("wwdD")
  expect answer_on(caught, 2) is none
  expect answer_on(caught, 3) is some(answer)
    and answer.voice == :blood
    and answer.finding == :caught
  expect loans(caught, 3, :dare).map(loan => (loan.phrase, loan.day)) == [(Phrase.great_chick, 1)]
  expect answer_on(life_after("wwdW"), 3) is some(hurt)
    and hurt.voice == :reed
    and hurt.finding == :wronged

  // Choosing doesn't reword the answer.
  expect answer_on(life_after("wwdDwDw"), 3) == answer_on(caught, 3)
}

// This keeps the books a day at a time, and shares no helper with the rules.
test "striking, restoring and tracing agree with a plain ledger" {
  set_time_limit(120s)
  var caught_again = 0, own_words_left_struck = 0
  for seed in 0..1500 {
    life = doubters_life(u32(seed))
    var struck = Map<Phrase, Int>(), sources = Map<Phrase, Int>(), ever_struck = Set<Phrase>()
    for day, turn in life.turns {
      for (stance, said) in [(Stance.dare, turn.offer.dare), (Stance.wait, turn.offer.wait)] {
        borrowed = said.phrases().filter(phrase => phrase.owner != said.author)
        expect not borrowed.any(phrase => struck.has(phrase))
        expect loans(life, day, stance).map(loan => (loan.phrase, loan.day))
          == borrowed.map(phrase => (phrase, sources[phrase]))
      }

      if turn.doubt is some(stance) {
        doubted = turn.offer.suggestion(stance)
        for phrase in doubted.phrases().filter(it => it.owner != doubted.author) {
          if ever_struck.has(phrase) { caught_again += 1 }
          ever_struck.add(phrase)
          struck[phrase] = day
        }
      }

      followed = turn.offer.suggestion(turn.pick)
      for phrase in followed.phrases() {
        if not sources.has(phrase) { sources[phrase] = day }
        if phrase.owner != followed.author or not struck.has(phrase) { continue }
        if turn.doubt == turn.pick {
          own_words_left_struck += 1
        } else {
          _ = struck.swap_remove(phrase)
          sources[phrase] = day
        }
      }

      for phrase in Phrase.all {
        expect past_strike_day(phrase, life.turns[..day + 1]) == struck.get(phrase)
      }
    }
  }

  // This is what makes it a fair test: the rare cases did come up.
  expect caught_again > 0 and own_words_left_struck > 0
}

test "up to and including the day of its first catch, a life reads as if it had no doubts" (
  seed: u32,
) {
  turns = doubters_life(seed).turns
  trusting = replay(seed, turns.map(turn => turn.pick)).turns
  for day, turn in turns {
    expect turn.offer == trusting[day].offer
    if turn.doubt is some(stance) and turn.offer.suggestion(stance).is_disguised() { break }
  }
}
