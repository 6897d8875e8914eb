// The last question, and the answer to it.
import icons { Icon }
import ../reading
import ../rules/life { Life }
import ../rules/tally { Tally, tally }
import ../rules/voices { Voice }
import ../story/endings
import ./name { Name }

pub view Guessing() {
  <article class="passage">
    <header>
      <p class="eyebrow">"Over the sea"</p>
      <h1 id="heading" tabindex="-1">"Whose child have you been?"</h1>
    </header>
    <p>
      "Two families are crossing the water, and you belong to the one whose voice you followed more. "
      "That is already settled. But before the mist lifts, which do you think it was?"
    </p>
    <div class="guesses">
      for voice in Voice.all {
        <button
          class="plain tinted guess voice-{voice.name}"
          aria-label="Mostly {voice.title}"
          on.click={reading.follow(:guess(voice))}
        >
          "Mostly"
          <Name voice={voice}/>
        </button>
      }
    </div>
  </article>
}

pub view Verdict(life: Life, family: Voice, guess: Voice) {
  count = tally(life.turns)

  <article class="passage voice-{family.name}">
    <header>
      <p class="eyebrow">"The other side"</p>
      <h1 id="heading" tabindex="-1">"You fly with the " <em>{family.family}</em></h1>
    </header>
    <p class="arrival">{endings.arrival(family, count.is_close())}</p>
    <p class="sister">{endings.sister(family, life.has_pip())}</p>
    <Figures count={count}/>
    <p class="judgment">{judge(guess, family)}</p>
    <a class="button primary onward" href="#reprint">
      "See who said what" <Icon name={icons.arrow_down}/>
    </a>
  </article>
}

fn judge(guess: Voice, family: Voice) -> Text {
  if guess == family {
    return "You thought that it was mostly {guess.title}, and you were right."
  }

  "You thought that it was mostly {guess.title}. It was {family.title}."
}

view Figures(count: Tally) {
  <dl class="tally">
    <div class="voice-blood"><dt>"Followed Blood"</dt><dd>{count.blood}</dd></div>
    <div class="voice-reed"><dt>"Followed Reed"</dt><dd>{count.reed}</dd></div>
    <div><dt>"Disguises that worked"</dt><dd>"{count.fooled} of {count.disguises}"</dd></div>
    <div>
      <dt>"Doubts that were right"</dt>
      <dd>
        if count.doubts == 0 { "none used" } else { "{count.catches} of {count.doubts}" }
      </dd>
    </div>
  </dl>
}
