// The strip above the text: how far the summer has got, the words accepted so far, and starting
// over.
import icons { Icon }
import ../reading
import ../rules/life { Life }
import ../story/story { scenes }
import ./words_taken { WordsTaken }

pub view Toolbar(life: Life, is_ending: Bool) {
  var shows_words = false

  <div class="toolbar">
    <Progress done={life.turns.size}/>
    <button type="button" class="ghost small" on.click={@shows_words = true}>
      <Icon name={icons.feather}/>
      "Words you took"
    </button>
    <button
      type="button"
      class="ghost small icon"
      aria-label="Start over"
      data-tip="Start over"
      on.click={reading.start_over()}
    >
      <Icon name={icons.rotate_ccw}/>
    </button>
    if @shows_words {
      <WordsTaken life={life} is_ending={is_ending} on.close={@shows_words = false}/>
    }
  </div>
}

view Progress(done: Int) {
  <span class="progress" role="img" aria-label="{done} of {scenes.size} choices made">
    for day in 0..scenes.size { <span class.done={day < done}></span> }
  </span>
}
