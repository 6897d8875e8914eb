// Tracing a borrowed phrase to the day that gave it to the borrower.
import ./disguise { was_accepted }
import ./doubt { is_restored_on }
import ./life { Life }
import ./scene { Stance }
import ./suggestion { Turn }
import ./voices { Phrase }

// The day that a loan of this phrase is traced to: the latest on which it was restored, or else the
// first on which the reader accepted a suggestion with it in.
pub fn lent_on(phrase: Phrase, past: [Turn]) -> Int? {
  claim (result is none) == not was_accepted(phrase, past)
  claim if result is some(day) { 0 <= day < past.size and past[day].accepted().says(phrase) }
  claim if result is some(day) {
    (is_restored_on(day, phrase, past) or not was_accepted(phrase, past[..day]))
      and every later in day + 1..past.size { not is_restored_on(later, phrase, past) }
  }

  for day in reverse 0..past.size {
    if is_restored_on(day, phrase, past) { return day }
  }

  past.find_where(turn => turn.accepted().says(phrase))
}

// A borrowed phrase, and the day that it's traced to.
pub data Loan { key phrase: Phrase, day: Int }

// What one of a day's suggestions had borrowed. The day may be the one that's still to be decided.
pub fn loans(life: Life, day: Int, stance: Stance) -> List<Loan> {
  require life.has_reached(day)
  spec made = life.said_on(day, stance)
  claim never panics
  claim every phrase: Phrase {
    (any loan in result { loan.phrase == phrase })
      == (made.says(phrase) and phrase.owner != made.author)
  }

  claim result.size == made.phrases().count(phrase => phrase.owner != made.author)
  claim every loan in result { lent_on(loan.phrase, life.turns[..day]) == loan.day }

  said = life.said_on(day, stance)
  past = life.turns[..day]
  borrowed = said.phrases().filter(phrase => said.borrows(phrase))
  borrowed.map(phrase => Loan {
    phrase,
    day: lent_on(phrase, past) else panic("a life borrows only what was accepted"),
  })
}

// The reprint says that a phrase was borrowed from the other voice, and names a day. There always
// is one, and on that day the reader really did follow the other voice.
pub proof fn a_loan_leads_to_its_lender(life: Life, day: Int, stance: Stance, phrase: Phrase) {
  require life.has_reached(day)
  claim {
    said = life.said_on(day, stance)
    if said.says(phrase) and phrase.owner != said.author {
      lent_on(phrase, life.turns[..day]) is some(lent)
        and life.turns[lent].accepted().author == said.author.rival()
    }
  }
}
