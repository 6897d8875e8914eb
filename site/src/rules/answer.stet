// How a voice answers a doubt. The lines themselves are in ../story/answers.stet.
import ../story/answers
import ./doubt { Finding, doubts_in, finding_for }
import ./life { Life }
import ./scene { Stance }
import ./voices { Voice }

// What came of doubting one of a day's suggestions.
pub data Answer { stance: Stance, voice: Voice, finding: Finding, line: Text }

pub fn answer_on(life: Life, day: Int) -> Answer? {
  require life.has_reached(day)
  claim result?.stance == life.doubt_on(day)

  // An answer is always true.
  claim if result is some(answer) {
    said = life.said_on(day, answer.stance)
    answer.voice == said.author
      and (answer.finding == :caught) == said.phrases().any(phrase => phrase.owner != said.author)
  }

  // Today, a suggestion is withdrawn just when the answer says that it was wronged.
  claim if day == life.turns.size {
    every stance: Stance {
      life.is_withdrawn(stance) == (result?.stance == stance and result?.finding == :wronged)
    }
  }

  stance = try life.doubt_on(day)
  doubted = life.said_on(day, stance)
  finding = finding_for(doubted)
  line = answers.line(doubted.author, finding, doubts_in(life.turns[..day]))
  Answer { stance, voice: doubted.author, finding, line }
}

pub proof fn no_answer_is_given_twice(life: Life, earlier: Int, later: Int) {
  require 0 <= earlier < later and life.has_reached(later)
  claim if answer_on(life, earlier) is some(first) and answer_on(life, later) is some(second) {
    first.line != second.line
  }
}
