// One day of the story, before and after the reader decides.
import icons { Icon }
import widgets/shortcuts { KeyCaps }
import ../keys { key_for }
import ../reading
import ../rules/life { Life, signed_days }
import ../rules/scene { Scene, Stance }
import ../rules/suggestion { Offer, Suggestion, Turn }
import ../story/story { scenes }
import ./name { Name }

pub view Choosing(life: Life, day: Int, offer: Offer) {
  <article class="passage">
    <Telling life={life} today={scenes[day]}/>
    <p class="prompt" id="prompt">{prompt(day)}</p>
    <div class="choices" role="group" aria-labelledby="prompt">
      for stance in Stance.all {
        <button
          class="plain choice"
          id="choose-{stance.name}"
          aria-keyshortcuts={key_for(stance)}
          on.click={reading.follow(:choose(stance))}
        >
          <Slip said={offer.suggestion(stance)} is_signed={day < signed_days}/>
          <span class="key" aria-hidden="true"><KeyCaps keys={key_for(stance)}/></span>
        </button>
      }
    </div>
  </article>
}

pub view Outcome(life: Life, day: Int, turn: Turn) {
  <article class="passage settled">
    <Telling life={life} today={scenes[day]}/>
    <p class="prompt">"You listened to this."</p>
    <Slip said={turn.accepted()} is_signed={day < signed_days}/>
    <div class="outcome" id="outcome" tabindex="-1">
      <p>{turn.accepted().deed.outcome}</p>
      <button class="primary onward" on.click={reading.follow(:go_on)}>
        "Go on"
        <Icon name={icons.arrow_right}/>
      </button>
    </div>
  </article>
}

fn prompt(day: Int) -> Str {
  if day < signed_days { return "Two voices speak. Which will you follow?" }
  if day == signed_days {
    return "They have stopped giving their names. But you know them by now."
  }

  "Which will you follow?"
}

view Telling(life: Life, today: Scene) {
  <header>
    <p class="eyebrow">"{today.chapter.numeral}. {today.chapter.title} · Day {today.day}"</p>
    <h1 id="heading" tabindex="-1">{today.title}</h1>
  </header>
  <p class="telling">{life.telling(today)}</p>
}

// An unsigned slip has nothing in its markup that says who wrote it.
view Slip(said: Suggestion, is_signed: Bool) {
  <span
    class="slip"
    class.tinted={is_signed}
    class.voice-blood={is_signed and said.author == :blood}
    class.voice-reed={is_signed and said.author == :reed}
  >
    if is_signed { <Name voice={said.author}/> }
    <span class="urging">"{said.pet_name.text}, " <strong>{said.deed.action}</strong> ". "</span>
    <span class="reasons">"{said.reason.text} {said.refrain.text}"</span>
  </span>
}
