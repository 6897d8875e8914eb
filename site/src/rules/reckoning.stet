// What the page counts up and traces back in a life.
import ../story/answers
import ./disguise { accepted_phrases, was_accepted }
import ./doubt { Finding, doubts_in, is_restored_on, is_struck, struck_on }
import ./life { Life }
import ./scene { Stance }
import ./suggestion { Turn, times_followed }
import ./voices { Phrase, Voice }

pub data Tally {
  blood: Int,
  reed: Int,
  // The days on which a voice wore a disguise, and those on which the reader followed it without
  // having caught it.
  disguises: Int,
  fooled: Int,
  // The doubts that were used, and those that were right.
  doubts: Int = 0,
  catches: Int = 0,
}

pub fn tally(turns: [Turn]) -> Tally {
  claim result.blood == turns.count(turn => turn.accepted().author == :blood)
  claim result.reed == turns.count(turn => turn.accepted().author == :reed)
  claim result.disguises == turns.count(
    turn => turn.accepted().is_disguised()
      or turn.offer.suggestion(turn.pick.opposite()).is_disguised()
  )
  claim result.fooled
    == turns.count(turn => turn.accepted().is_disguised() and turn.doubt != turn.pick)
  claim result.doubts == turns.count(turn => turn.doubt is not none)
  claim result.catches == turns.count(
    turn => (turn.doubt == :dare and turn.offer.dare.is_disguised())
      or (turn.doubt == :wait and turn.offer.wait.is_disguised())
  )
  claim result.blood + result.reed == turns.size
  claim result.fooled <= result.disguises and result.catches <= result.doubts

  Tally {
    blood: times_followed(turns, :blood),
    reed: times_followed(turns, :reed),
    disguises: turns.count(
      turn => turn.offer.dare.is_disguised() or turn.offer.wait.is_disguised()
    ),
    fooled: turns.count(turn => turn.accepted().is_disguised() and turn.doubt != turn.pick),
    doubts: doubts_in(turns),
    catches: turns.count(
      turn => turn.doubt is some(stance) and turn.offer.suggestion(stance).is_disguised()
    ),
  }
}

// Whether the summer could easily have gone the other way.
pub fn Tally.is_close(self) -> Bool { (@blood - @reed).abs() <= 3 }

expect Tally { blood: 5, reed: 8, disguises: 0, fooled: 0 }.is_close()
expect not Tally { blood: 9, reed: 4, disguises: 0, fooled: 0 }.is_close()

// The latest day on which this phrase was restored, or else the first on which the reader accepted
// a suggestion with it in.
pub fn source_of(phrase: Phrase, past: [Turn]) -> Int? {
  claim (result is none) == not was_accepted(phrase, past)
  claim if result is some(day) { 0 <= day < past.size and past[day].accepted().says(phrase) }
  claim if result is some(day) {
    (is_restored_on(day, phrase, past) or not was_accepted(phrase, past[..day]))
      and every later in day + 1..past.size { not is_restored_on(later, phrase, past) }
  }

  for day in reverse 0..past.size {
    if is_restored_on(day, phrase, past) { return day }
  }

  past.find_where(turn => turn.accepted().says(phrase))
}

// A borrowed phrase, and the day that it was taken from.
pub data Loan { key phrase: Phrase, source: Int }

// What one of a day's suggestions had borrowed. The day may be the one that's still to be decided.
pub fn loans(life: Life, day: Int, stance: Stance) -> List<Loan> {
  require life.has_reached(day)
  spec made = life.said_on(day, stance)
  claim never panics
  claim every phrase: Phrase {
    (any loan in result { loan.phrase == phrase })
      == (made.says(phrase) and phrase.owner != made.author)
  }

  claim result.size == made.phrases().count(phrase => phrase.owner != made.author)
  claim every loan in result { source_of(loan.phrase, life.turns[..day]) == loan.source }

  said = life.said_on(day, stance)
  past = life.turns[..day]
  borrowed = said.phrases().filter(phrase => phrase.owner != said.author)
  borrowed.map(phrase => Loan {
    phrase,
    source: source_of(phrase, past) else panic("a life borrows only what was accepted"),
  })
}

// The reprint says that a phrase was borrowed from the other voice, and names a day. There always
// is one, and on that day the reader really did follow the other voice.
pub proof fn a_loan_leads_to_its_lender(life: Life, day: Int, stance: Stance, phrase: Phrase) {
  require life.has_reached(day)
  claim {
    said = life.said_on(day, stance)
    if said.says(phrase) and phrase.owner != said.author {
      source_of(phrase, life.turns[..day]) is some(source)
        and life.turns[source].accepted().author == said.author.rival()
    }
  }
}

// What came of doubting one of a day's suggestions.
pub data Answer { stance: Stance, voice: Voice, finding: Finding, line: Text }

pub fn answer_on(life: Life, day: Int) -> Answer? {
  require life.has_reached(day)
  claim result?.stance == life.doubt_on(day)

  // An answer is always true.
  claim if result is some(answer) {
    said = life.said_on(day, answer.stance)
    answer.voice == said.author
      and (answer.finding == :caught) == said.phrases().any(phrase => phrase.owner != said.author)
  }

  // Today, a suggestion is withdrawn just when the answer says that it was wronged.
  claim if day == life.turns.size {
    every stance: Stance {
      life.is_withdrawn(stance) == (result?.stance == stance and result?.finding == :wronged)
    }
  }

  stance = try life.doubt_on(day)
  doubted = life.said_on(day, stance)
  finding = if doubted.is_disguised() { Finding.caught } else { :wronged }
  line = answers.line(doubted.author, finding, doubts_in(life.turns[..day]))
  Answer { stance, voice: doubted.author, finding, line }
}

pub proof fn no_answer_is_given_twice(life: Life, earlier: Int, later: Int) {
  require 0 <= earlier < later and life.has_reached(later)
  claim if answer_on(life, earlier) is some(first) and answer_on(life, later) is some(second) {
    first.line != second.line
  }
}

pub data Persuader { key phrase: Phrase, times: Int }

// Every phrase that the reader has accepted, with the most successful first. Ties are in the order
// that they were heard, since the order of Phrase.all would give their owners away.
pub fn persuaders(turns: [Turn]) -> List<Persuader> {
  claim every phrase: Phrase {
    (any word in result { word.phrase == phrase }) == was_accepted(phrase, turns)
  }

  claim every word in result {
    word.times == turns.sum(turn => turn.accepted().phrases().count(it => it == word.phrase))
  }

  claim every later in 0..result.size {
    every earlier in 0..later {
      result[earlier].phrase != result[later].phrase
        and result[earlier].times >= result[later].times
    }
  }

  claim every later in 0..result.size {
    every earlier in 0..later {
      result[earlier].times > result[later].times
        or is_heard_first(result[earlier].phrase, result[later].phrase, words_in_order(turns))
    }
  }

  heard = accepted_phrases(turns)
  var counts = Map<Phrase, Int>()
  for done, phrase in heard {
    invariant every other: Phrase { counts.has(other) == heard[..done].has(other) }
    invariant every other, times in counts { times == heard[..done].count(it => it == other) }
    invariant every later in 0..counts.size {
      every earlier in 0..later {
        is_heard_first(counts.keys()[earlier], counts.keys()[later], heard)
      }
    }

    counts.get_or_insert(phrase, 0) += 1
  }

  as_heard = counts.map((phrase, times) => Persuader { phrase, times })
  prove every later in 0..as_heard.size {
    every earlier in 0..later {
      is_heard_first(as_heard[earlier].phrase, as_heard[later].phrase, heard)
    }
  }

  spec unsorted = as_heard
  ranked = as_heard.sorted_by(it => -it.times)
  prove every later in 0..ranked.size {
    every earlier in 0..later {
      ranked[earlier].times > ranked[later].times
        or is_heard_first(ranked[earlier].phrase, ranked[later].phrase, heard)
    }
  } by {
    tied_items_kept_order(ranked, unsorted, earlier, later, (a, b) => -a.times < -b.times)
  }

  ranked
}

spec fn words_in_order(turns: [Turn]) -> [Phrase] {
  turns.flat_map(turn => [
    turn.accepted().pet_name,
    turn.accepted().reason,
    turn.accepted().refrain,
  ])
}

spec fn is_heard_first(one: Phrase, other: Phrase, heard: [Phrase]) -> Bool {
  heard.find(one) is some(first) and heard.find(other) is some(second) and first < second
}

// "Words you took" promises that anything which it doesn't list can only come from its owner.
pub proof fn unlisted_words_come_from_their_owner(life: Life, stance: Stance, phrase: Phrase) {
  claim if life.offer() is some(offer) and offer.suggestion(stance).says(phrase) {
    is_listed = any word in persuaders(life.turns) { word.phrase == phrase }
    is_listed or offer.suggestion(stance).author == phrase.owner
  }
}

// The day on which the reader first took a phrase, and who said it, if they may know that yet.
pub data Origin { day: Int, voice: Voice? }

// Naming the author of an unsigned suggestion would give it away, so that waits for the ending.
pub fn origin_of(phrase: Phrase, life: Life, is_ending: Bool) -> Origin? {
  claim never panics
  claim (result is none) == not was_accepted(phrase, life.turns)
  claim if result is some(origin) {
    0 <= origin.day < life.turns.size
      and life.turns[origin.day].accepted().says(phrase)
      and not was_accepted(phrase, life.turns[..origin.day])
  }

  // A name is always true, and is never that of a voice which had only borrowed the phrase.
  claim if result is some(origin) and origin.voice is some(voice) {
    voice == life.turns[origin.day].accepted().author and voice == phrase.owner
  }

  // This doesn't go by is_signed, so it would catch a slip there.
  claim if result is some(origin) {
    taken = life.turns[origin.day]
    (origin.voice is not none) == (is_ending or origin.day < 3 or taken.doubt == taken.pick)
  }

  day = try life.turns.find_where(turn => turn.accepted().says(phrase))
  turn = life.turns[day]
  is_named = is_ending or life.is_signed(day, turn.pick)
  Origin { day, voice: if is_named { turn.accepted().author } else { none } }
}

// Nothing that the reader goes on to do changes a phrase's line, be it taking the phrase again,
// striking it off or restoring it. So before the ending, no later doubt makes it give an author
// away.
pub proof fn an_origin_stays_put(earlier: Life, later: Life, phrase: Phrase) {
  require earlier.turns.size <= later.turns.size
    and later.turns[..earlier.turns.size] == earlier.turns
  claim if origin_of(phrase, earlier, false) is some(origin) {
    origin_of(phrase, later, false) == origin
      and origin_of(phrase, later, true) == Origin { day: origin.day, voice: phrase.owner }
  }
}

// The day of the catch for which "Words you took" marks a phrase as struck off. Today's counts at
// once.
pub fn caught_on(life: Life, phrase: Phrase) -> Int? {
  spec is_caught_today = life.doubt is some(stance)
    and life.offer() is some(offer)
    and offer.suggestion(stance).says(phrase)
    and phrase.owner != offer.suggestion(stance).author
  claim (result is not none) == (is_caught_today or is_struck(phrase, life.turns))
  claim if is_caught_today {
    result == life.turns.size
  } else {
    result == struck_on(phrase, life.turns)
  }

  today = life.turns.size
  if life.doubt is some(stance) and life.said_on(today, stance).borrows(phrase) { return today }
  struck_on(phrase, life.turns)
}

// The list also promises that a struck phrase can't be borrowed again. So if one is on offer, it
// comes from its owner, unless this is the very suggestion that was caught with it.
pub proof fn struck_words_come_from_their_owner(life: Life, stance: Stance, phrase: Phrase) {
  claim if life.offer() is some(offer) and offer.suggestion(stance).says(phrase) {
    caught_on(life, phrase) is none
      or offer.suggestion(stance).author == phrase.owner
      or (life.doubt == stance and not is_struck(phrase, life.turns))
  }
}
