// What's told of a suggestion once its author is known, whether from a doubt or in the reprint.
import icons { Drawing, Icon }
import ../rules/doubt { Finding }
import ../rules/answer { Answer }
import ../rules/loan { Loan }
import ../rules/suggestion { Suggestion }
import ../story/story { scenes }

// What its author was after, and where it got its words. Only the reprint has days to link to.
pub view Notes(said: Suggestion, loans: List<Loan>, has_links: Bool) {
  <p class="note motive">{said.motive}</p>
  if not loans.is_empty() {
    <p class="note sources">
      "Borrowed from {said.author.rival().title}: "
      for i, loan in loans {
        day = scenes[loan.day].day
        if i > 0 { ", " }
        "{loan.phrase.kind.noun} from "
        if has_links { <a href="#day-{day}">"day {day}"</a> } else { "day {day}" }
      }
      "."
    </p>
  }
}

pub fn emblem(finding: Finding) -> Drawing {
  if finding == :caught { icons.eye } else { icons.heart_crack }
}

pub view Reply(answer: Answer) {
  <p class="reply">
    <span class="finding"><Icon name={emblem(answer.finding)}/>{answer.finding.title}</span>
    " "
    <q>{answer.line}</q>
  </p>
}
