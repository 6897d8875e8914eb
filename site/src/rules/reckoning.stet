// What the page counts up and traces back in a life.
import ./disguise { accepted_phrases, was_accepted }
import ./suggestion { Suggestion, Turn, times_followed }
import ./voices { Phrase }

pub data Tally {
  blood: Int,
  reed: Int,
  // The days on which a voice wore a disguise, and those on which the reader followed it.
  disguises: Int,
  fooled: Int,
}

pub fn tally(turns: [Turn]) -> Tally {
  claim result.blood + result.reed == turns.size
  claim result.fooled <= result.disguises

  Tally {
    blood: times_followed(turns, :blood),
    reed: times_followed(turns, :reed),
    disguises: turns.count(
      turn => turn.offer.dare.is_disguised() or turn.offer.wait.is_disguised()
    ),
    fooled: turns.count(turn => turn.accepted().is_disguised()),
  }
}

// Whether the summer could easily have gone the other way.
pub fn Tally.is_close(self) -> Bool { (@blood - @reed).abs() <= 3 }

expect Tally { blood: 5, reed: 8, disguises: 0, fooled: 0 }.is_close()
expect not Tally { blood: 9, reed: 4, disguises: 0, fooled: 0 }.is_close()

// The first day on which the reader accepted a suggestion with this phrase in it.
pub fn source_of(phrase: Phrase, past: [Turn]) -> Int? {
  claim (result is none) == not was_accepted(phrase, past)
  claim if result is some(day) { 0 <= day < past.size and past[day].accepted().says(phrase) }

  past.find_where(turn => turn.accepted().says(phrase))
}

// A borrowed phrase, and the day that it was taken from.
pub data Loan { key phrase: Phrase, source: Int }

pub fn loans(said: Suggestion, past: [Turn]) -> List<Loan> {
  borrowed = said.phrases().filter(phrase => phrase.owner != said.author)
  borrowed.map(phrase => Loan {
    phrase,
    source: source_of(phrase, past) else panic("a life borrows only what was accepted"),
  })
}

pub data Persuader { key phrase: Phrase, times: Int }

// Every phrase that the reader has accepted, with the most successful first. Ties are in the order
// that they were heard, since the order of Phrase.all would give their owners away.
pub fn persuaders(turns: [Turn]) -> List<Persuader> {
  var counts = Map<Phrase, Int>()
  for phrase in accepted_phrases(turns) { counts.get_or_insert(phrase, 0) += 1 }
  counts.map((phrase, times) => Persuader { phrase, times }).sorted_by(it => -it.times)
}
