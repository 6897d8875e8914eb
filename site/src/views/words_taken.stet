// The dialog that lists "Words you took".
import icons { Icon }
import widgets/dialog
import ../rules/life { Life }
import ../rules/words_taken {
  FirstTaking, TakenWord, first_taking, strike_day_including_today, words_taken,
}
import ../story/story { scenes }

// It doesn't say who made an unsigned suggestion until the ending has.
pub view WordsTaken(life: Life, is_ending: Bool, on.close) {
  words = words_taken(life.turns)

  <dialog.Sheet side={:left} class="over-plate" aria-labelledby="words-title" on.close={on.close()}>
    <div class="words-taken">
      <header>
        <h2 id="words-title">"Words you took"</h2>
        <button type="button" class="ghost icon" aria-label="Close" on.click={on.close()}>
          <Icon name={icons.x}/>
        </button>
      </header>
      if words.is_empty() {
        <p>"None yet. Whenever you follow a suggestion, its words are kept here."</p>
      } else {
        <p>
          "Either voice may have learned these. Anything that is not here can only come from its owner."
          if words.any(word => strike_day_including_today(word.phrase, life) is not none) {
            " What is struck off cannot be borrowed again until you follow its owner saying it."
          }
        </p>
        <ul>
          for word in words {
            first =
              first_taking(word.phrase, life, is_ending) else panic("a listed phrase was taken")
            <Word
              word={word}
              first={first}
              strike_day={strike_day_including_today(word.phrase, life)}
            />
          }
        </ul>
      }
    </div>
  </dialog.Sheet>
}

view Word(word: TakenWord, first: FirstTaking, strike_day: Int?) {
  <li class.struck={strike_day is not none}>
    <q>{word.phrase.text}</q> " " <small>{word.times.with_noun("time", "times")}</small> " "
    <small class="origin">
      "First from "
      if first.voice is some(voice) {
        <b class="voice-{voice.name}">{voice.title}</b>
      } else {
        "an unnamed voice"
      }
      ", day {scenes[first.day].day}"
    </small>
    if strike_day is some(day) { " " <small>"struck off on day {scenes[day].day}"</small> }
  </li>
}
