// The whole life again, with every suggestion tinted by its true author.
import icons { Icon }
import ../reading
import ../rules/life { Life }
import ../rules/answer { Answer, answer_on }
import ../rules/loan { Loan, loans }
import ../rules/scene { Chapter, Stance }
import ../rules/suggestion { Suggestion, Turn }
import ../story/story { scenes }
import ./clutch { Clutch }
import ./name { Name }
import ./sentence { Sentence }
import ./unmasking { Notes, Reply }

pub view Reprint(life: Life) {
  <section class="reprint" id="reprint" aria-labelledby="reprint-title">
    <header class="centered">
      <h2 id="reprint-title">"Your life, in its true colors"</h2>
      <p>
        "Every suggestion is tinted by the voice that really made it. Words that it borrowed are "
        "underlined in their owner’s color, and beneath them is what it was really after."
      </p>
    </header>
    <Clutch life={life}/>
    for chapter in Chapter.all {
      <h3 class="eyebrow">"{chapter.numeral}. {chapter.title}"</h3>
      for day, turn in life.turns key day {
        if scenes[day].chapter == chapter { <Entry life={life} day={day} turn={turn}/> }
      }
    }
    <footer>
      <button type="button" class="primary" on.click={reading.start_over()}>
        <Icon name={icons.egg}/>"Hatch again"
      </button>
      <button type="button" on.click={Window.print()}>
        <Icon name={icons.printer}/>"Print this life"
      </button>
    </footer>
  </section>
}

view Entry(life: Life, day: Int, turn: Turn) {
  today = scenes[day]

  <article class="entry" id="day-{today.day}">
    <h4>{today.title} " " <small>"Day {today.day}"</small></h4>
    <p class="telling">{life.telling(today)}</p>
    <div class="pair">
      for stance in Stance.all {
        <Unmasked
          said={turn.offer.suggestion(stance)}
          loans={loans(life, day, stance)}
          was_followed={stance == turn.pick}
          answer={if turn.doubt == stance { answer_on(life, day) } else { none }}
        />
      }
    </div>
    <p class="result">{turn.accepted().deed.outcome}</p>
  </article>
}

view Unmasked(said: Suggestion, loans: List<Loan>, was_followed: Bool, answer: Answer?) {
  <div class="slip tinted voice-{said.author.name}" class.followed={was_followed}>
    <div class="byline">
      <Name voice={said.author}/>
      if was_followed {
        <span class="seal"><Icon name={icons.check}/>"You followed this"</span>
      }
    </div>
    <p class="words"><Sentence said={said} is_signed={true}/></p>
    if answer is some(given) { <Reply answer={given}/> }
    <Notes said={said} loans={loans} has_links={true}/>
  </div>
}
