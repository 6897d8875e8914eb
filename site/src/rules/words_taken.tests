import ../helpers { doubters_life, life_after }
import ./loan { loans }

test "a restoring moves a phrase's later loans, but not its first taking" {
  life = life_after("wwdwDwww")
  expect loans(life, 7, :dare).any(loan => loan.phrase == :great_chick and loan.day == 4)
  expect first_taking(:great_chick, life, false) == FirstTaking { day: 1, voice: :reed }
}

// A phrase's line is written once, when it's first taken, and every later day has to agree with it.
test "first takings agree with a plain ledger, and name only the signed until the ending" {
  set_time_limit(120s)
  var named_by_catch = 0, unnamed_despite_doubt = 0
  for seed in 0..300 {
    life = doubters_life(u32(seed))
    var so_far = Life(u32(seed)), shown = Map<Phrase, FirstTaking>()
    for day, turn in life.turns {
      if turn.doubt is some(stance) { so_far.call_out(stance) }
      so_far.choose(turn.pick)
      for phrase in turn.offer.suggestion(turn.pick).phrases() {
        if shown.has(phrase) { continue }
        is_signed = day < 3 or turn.doubt == turn.pick
        shown[phrase] = FirstTaking { day, voice: if is_signed { phrase.owner } else { none } }
        if turn.doubt == turn.pick { named_by_catch += 1 }
        if turn.doubt == turn.pick.opposite() { unnamed_despite_doubt += 1 }
      }

      for phrase in Phrase.all {
        expect first_taking(phrase, so_far, false) == shown.get(phrase)
      }
    }

    for phrase, first in shown {
      expect first_taking(phrase, life, true) == FirstTaking { ..first, voice: phrase.owner }
    }
  }

  // This is what makes it a fair test: phrases were first taken after both kinds of doubt.
  expect named_by_catch > 0 and unnamed_despite_doubt > 0
}
