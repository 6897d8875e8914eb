// Calling a voice out, and the phrases that it loses when it's caught.
import json { Json }
import ./scene { Stance }
import ./suggestion { Suggestion, Turn }
import ./voices { Phrase }

pub const doubts_per_life = 3

// A doubt as it's saved. Days count from 0.
pub data Doubt is Json { day: Int, stance: Stance }

// What a doubt finds: a suggestion that had borrowed, or one that hadn't.
pub table Finding | title: Str {
  caught          | "Caught"
  wronged         | "Wronged"
}

pub fn finding_for(doubted: Suggestion) -> Finding {
  claim (result == :caught) == any phrase in doubted.phrases() { phrase.owner != doubted.author }

  if doubted.is_disguised() { :caught } else { :wronged }
}

pub fn doubts_in(turns: [Turn]) -> Int { turns.count(turn => turn.doubt is not none) }

// A catch strikes off the phrases that the suggestion had borrowed.
pub fn strikes(turn: Turn, phrase: Phrase) -> Bool {
  claim result == any stance: Stance {
    said = turn.offer.suggestion(stance)
    turn.doubt == stance and said.phrases().has(phrase) and phrase.owner != said.author
  }

  turn.doubt is some(stance) and turn.offer.suggestion(stance).borrows(phrase)
}

// Whether the day would restore the phrase, were it struck: the reader followed its owner saying
// it. Following the caught suggestion restores nothing, not even a phrase that's its author's own.
pub fn vouches_for(turn: Turn, phrase: Phrase) -> Bool {
  spec followed = if turn.pick == :dare { turn.offer.dare } else { turn.offer.wait }
  claim result
    == (followed.author == phrase.owner
      and followed.phrases().has(phrase)
      and turn.doubt != turn.pick)

  said = turn.accepted()
  turn.doubt != turn.pick and said.author == phrase.owner and said.says(phrase)
}

// It was caught on some day, and hasn't been restored on that day or since.
pub spec fn is_struck(phrase: Phrase, past: [Turn]) -> Bool {
  any day in 0..past.size {
    strikes(past[day], phrase)
      and every since in day..past.size { not vouches_for(past[since], phrase) }
  }
}

// The day of the phrase's latest catch, if it's still struck off. Only days that have been decided
// count, so today's catch doesn't reword today's offer.
pub fn past_strike_day(phrase: Phrase, past: [Turn]) -> Int? {
  claim (result is not none) == is_struck(phrase, past)
  claim if result is some(day) {
    0 <= day < past.size
      and strikes(past[day], phrase)
      and every later in day + 1..past.size { not strikes(past[later], phrase) }
  }

  day = try past.find_last_where(turn => strikes(turn, phrase))
  if past[day..].any(turn => vouches_for(turn, phrase)) { none } else { day }
}

// Whether the phrase was restored on this day, having been struck off then or earlier.
pub fn is_restored_on(day: Int, phrase: Phrase, past: [Turn]) -> Bool {
  require 0 <= day < past.size
  spec was_struck = is_struck(phrase, past[..day]) or strikes(past[day], phrase)
  claim result == (was_struck and not is_struck(phrase, past[..day + 1]))

  vouches_for(past[day], phrase)
    and (strikes(past[day], phrase) or past_strike_day(phrase, past[..day]) is not none)
}
