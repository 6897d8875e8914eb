// The strip above the text: how far the summer has got, the words accepted so far, and starting
// over.
import icons { Icon }
import widgets/dialog
import ../reading
import ../rules/life { Life }
import ../rules/words_taken {
  FirstTaking, TakenWord, first_taking, strike_day_including_today, words_taken,
}
import ../story/story { scenes }

pub view Toolbar(life: Life, is_ending: Bool) {
  var shows_words = false

  <div class="toolbar">
    <Progress done={life.turns.size}/>
    <button type="button" class="ghost small" on.click={@shows_words = true}>
      <Icon name={icons.feather}/>
      "Words you took"
    </button>
    <button
      type="button"
      class="ghost small icon"
      aria-label="Start over"
      data-tip="Start over"
      on.click={start_over()}
    >
      <Icon name={icons.rotate_ccw}/>
    </button>
    if @shows_words {
      <WordsTaken life={life} is_ending={is_ending} on.close={@shows_words = false}/>
    }
  </div>
}

pub action start_over() {
  skip if running

  seen = reading.mark
  is_sure = await dialog.confirm(
    "Go back into the egg?",
    detail: "This life will be forgotten. In the next, the voices may take different sides.",
    accept: "Forget this life",
    decline: "Keep it",
    is_destructive: true,
  )
  if is_sure { reading.forget(seen) }
}

view Progress(done: Int) {
  <span class="progress" role="img" aria-label="{done} of {scenes.size} choices made">
    for day in 0..scenes.size { <span class.done={day < done}></span> }
  </span>
}

// It doesn't say who made an unsigned suggestion until the ending has.
view WordsTaken(life: Life, is_ending: Bool, on.close) {
  words = words_taken(life.turns)

  <dialog.Sheet side={:left} class="over-plate" aria-labelledby="words-title" on.close={on.close()}>
    <div class="words-taken">
      <header>
        <h2 id="words-title">"Words you took"</h2>
        <button type="button" class="ghost icon" aria-label="Close" on.click={on.close()}>
          <Icon name={icons.x}/>
        </button>
      </header>
      if words.is_empty() {
        <p>"None yet. Whenever you follow a suggestion, its words are kept here."</p>
      } else {
        <p>
          "Either voice may have learned these. Anything that is not here can only come from its owner."
          if words.any(word => strike_day_including_today(word.phrase, life) is not none) {
            " What is struck off cannot be borrowed again until you follow its owner saying it."
          }
        </p>
        <ul>
          for word in words {
            first =
              first_taking(word.phrase, life, is_ending) else panic("a listed phrase was taken")
            <Word
              word={word}
              first={first}
              strike_day={strike_day_including_today(word.phrase, life)}
            />
          }
        </ul>
      }
    </div>
  </dialog.Sheet>
}

view Word(word: TakenWord, first: FirstTaking, strike_day: Int?) {
  <li class.struck={strike_day is not none}>
    <q>{word.phrase.text}</q> " " <small>{word.times.with_noun("time", "times")}</small> " "
    <small class="origin">
      "First from "
      if first.voice is some(voice) {
        <b class="voice-{voice.name}">{voice.title}</b>
      } else {
        "an unnamed voice"
      }
      ", day {scenes[first.day].day}"
    </small>
    if strike_day is some(day) { " " <small>"struck off on day {scenes[day].day}"</small> }
  </li>
}
