// One day of the story, before and after the reader decides.
import icons { Icon }
import widgets/shortcuts { KeyCaps }
import ../keys { key_for }
import ../reading
import ../rules/life { Life, signed_days }
import ../rules/answer { answer_on }
import ../rules/loan { loans }
import ../rules/scene { Scene, Stance }
import ../rules/suggestion { Offer, Suggestion, Turn }
import ../story/story { scenes }
import ./name { Name }
import ./sentence { Sentence }
import ./unmasking { Notes, Reply }

pub view Choosing(life: Life, day: Int, offer: Offer) {
  <article class="passage">
    <Telling life={life} today={scenes[day]}/>
    <div class="asking">
      <p class="prompt" id="prompt">{prompt(day)}</p>
      // Once there's an answer, it needs the room.
      if day == signed_days and life.can_doubt() {
        <p class="stakes">
          "Asking who is there spends a doubt, one a day at most. A voice caught borrowing loses "
          "those words, but an honest one withdraws, and you must follow the other."
        </p>
      }
      if day >= signed_days {
        <p class="doubts-left">{doubts_left(life.doubts_left())}</p>
      }
    </div>
    <div class="choices" role="group" aria-labelledby="prompt">
      for stance in Stance.all {
        <Option life={life} day={day} stance={stance} said={offer.suggestion(stance)}/>
      }
    </div>
  </article>
}

// A suggestion to follow, and under it the way to doubt it, or what came of that.
view Option(life: Life, day: Int, stance: Stance, said: Suggestion) {
  is_doubted = life.doubt == stance
  is_withdrawn = life.is_withdrawn(stance)

  <div class="option">
    <button
      class="plain choice"
      id="choose-{stance.name}"
      aria-keyshortcuts={if is_withdrawn { none } else { some(key_for(stance)) }}
      disabled={is_withdrawn}
      on.click={reading.follow(:choose(stance))}
    >
      <Slip said={said} is_signed={life.is_signed(day, stance)}/>
      if not is_withdrawn {
        <span class="key" aria-hidden="true"><KeyCaps keys={key_for(stance)}/></span>
      }
    </button>
    if life.can_doubt() {
      <button
        class="plain doubt"
        id="doubt-{stance.name}"
        aria-describedby="choose-{stance.name}"
        on.click={reading.follow(:doubt(stance))}
      >
        "Who's there?"
      </button>
    } else if is_doubted and answer_on(life, day) is some(answer) {
      <div
        class="answer voice-{answer.voice.name}"
        id="answer"
        tabindex="-1"
        role="group"
        aria-label="{answer.voice.title} answers"
      >
        <Reply answer={answer}/>
        if answer.finding == :caught {
          <Notes said={said} loans={loans(life, day, stance)} has_links={false}/>
        } else {
          <p class="withdrawal">"It has withdrawn this, so you can follow only the other."</p>
        }
      </div>
    }
  </div>
}

pub view Outcome(life: Life, day: Int, turn: Turn) {
  <article class="passage settled">
    <Telling life={life} today={scenes[day]}/>
    <p class="prompt">"You listened to this."</p>
    <Slip said={turn.accepted()} is_signed={life.is_signed(day, turn.pick)}/>
    <div class="outcome" id="outcome" tabindex="-1">
      <p>{turn.accepted().deed.outcome}</p>
      <button class="primary onward" on.click={reading.follow(:go_on)}>
        "Go on"
        <Icon name={icons.arrow_right}/>
      </button>
    </div>
  </article>
}

fn prompt(day: Int) -> Str {
  if day < signed_days { return "Two voices speak. Which will you follow?" }
  if day == signed_days {
    return "They have stopped giving their names. But you know them by now."
  }

  "Which will you follow?"
}

fn doubts_left(count: Int) -> Text {
  if count == 0 { "No doubts left" } else { "{count.with_noun("doubt", "doubts")} left" }
}

view Telling(life: Life, today: Scene) {
  <header>
    <p class="eyebrow">"{today.chapter.numeral}. {today.chapter.title} · Day {today.day}"</p>
    <h1 id="heading" tabindex="-1">{today.title}</h1>
  </header>
  <p class="telling">{life.telling(today)}</p>
}

// An unsigned slip has nothing in its markup that says who wrote it.
view Slip(said: Suggestion, is_signed: Bool) {
  <span
    class="slip"
    class.tinted={is_signed}
    class.voice-blood={is_signed and said.author == :blood}
    class.voice-reed={is_signed and said.author == :reed}
  >
    if is_signed { <Name voice={said.author}/> }
    <Sentence said={said} is_signed={is_signed}/>
  </span>
}
