import widgets/dialog
import widgets/toasts
import widgets/tooltips
import ./art/picture { CoverPicture, CrossingPicture, DayPicture }
import ./keys
import ./reading
import ./rules/bookmark { Stage }
import ./rules/life { Life }
import ./story/story { scenes }
import ./views/cover { Cover }
import ./views/day { Choosing, Outcome }
import ./views/ending { Guessing, Verdict }
import ./views/reprint { Reprint }
import ./views/toolbar { Toolbar }

// No handler forgets a life without asking.
claim before reading.save(_, request) { request is not :forget or dialog.confirm returned true }

// Nor does any go around reading.save to write the bookmark.
claim never uses Storage.set except [reading.save]

view Page() {
  // This hears keys wherever the focus is, except that a button keeps its own Enter.
  <main on.keydown={keys.press(event)} on.keydown.enter={keys.press_enter(event)}>
    if reading.mark is some(mark) {
      <Story life={mark.life()} stage={mark.stage()}/>
    } else {
      <Spread picture={CoverPicture}><Cover/></Spread>
    }
    <dialog.ConfirmDialog/>
    <toasts.ToastList/>
    <tooltips.Tooltips/>
  </main>
}

// An open book, with a picture facing the text.
view Spread(picture: view(), children: view()) {
  <div class="spread">
    <div class="plate">picture()</div>
    <div class="leaf">children()</div>
  </div>
}

view Story(life: Life, stage: Stage) {
  is_ending = stage is :ending(_, _)

  <Spread>
    view picture() { <Picture life={life} stage={stage}/> }
    <Toolbar life={life} is_ending={is_ending}/>
    <Passage life={life} stage={stage}/>
  </Spread>
  if is_ending { <Reprint life={life}/> }
}

view Passage(life: Life, stage: Stage) {
  match stage {
    :choosing(day, offer) => <Choosing life={life} day={day} offer={offer}/>
    :outcome(day, turn) => <Outcome life={life} day={day} turn={turn}/>
    :guessing => <Guessing/>
    :ending(family, guess) => <Verdict life={life} family={family} guess={guess}/>
  }
}

view Picture(life: Life, stage: Stage) {
  match stage {
    :choosing(day, _) | :outcome(day, _) => <DayPicture life={life} today={scenes[day]}/>
    :guessing => <CrossingPicture family={none} has_pip={life.has_pip()}/>
    :ending(family, _) => <CrossingPicture family={family} has_pip={life.has_pip()}/>
  }
}
