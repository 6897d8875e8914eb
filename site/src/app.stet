import widgets/dialog
import widgets/toasts
import widgets/tooltips
import ./art/picture { CoverPicture, CrossingPicture, DayPicture }
import ./keys
import ./reading
import ./story/story { scenes }
import ./views/cover { Cover }
import ./views/day { Choosing, Outcome }
import ./views/ending { Guessing, Verdict }
import ./views/reprint { Reprint }
import ./views/toolbar { Toolbar }

// No handler forgets a life without asking.
claim before reading.save(_, request) { request is not :forget or dialog.confirm returned true }

// Nor does any go around reading.save to write the bookmark.
claim never uses Storage.set except [reading.save]

view Page() {
  // This hears keys wherever the focus is, except that a button keeps its own Enter.
  <main on.keydown={keys.press(event)} on.keydown.enter={keys.press_enter(event)}>
    <div class="spread">
      <div class="plate"><Picture/></div>
      <div class="leaf">
        if reading.mark is some(mark) {
          <Toolbar life={mark.life()} is_ending={mark.stage() is :ending(_, _)}/>
        }
        <Passage/>
      </div>
    </div>
    if reading.mark is some(mark) and mark.stage() is :ending(_, _) {
      <Reprint life={mark.life()}/>
    }
    <dialog.ConfirmDialog/>
    <toasts.ToastList/>
    <tooltips.Tooltips/>
  </main>
}

view Passage() {
  if reading.mark is some(mark) {
    match mark.stage() {
      :choosing(day, offer) => <Choosing life={mark.life()} day={day} offer={offer}/>
      :outcome(day, turn) => <Outcome life={mark.life()} day={day} turn={turn}/>
      :guessing => <Guessing/>
      :ending(family, guess) => <Verdict life={mark.life()} family={family} guess={guess}/>
    }
  } else {
    <Cover/>
  }
}

view Picture() {
  if reading.mark is some(mark) {
    match mark.stage() {
      :choosing(day, _) | :outcome(day, _) => <DayPicture life={mark.life()} today={scenes[day]}/>
      :guessing => <CrossingPicture family={none} has_pip={mark.life().has_pip()}/>
      :ending(family, _) => <CrossingPicture family={family} has_pip={mark.life().has_pip()}/>
    }
  } else {
    <CoverPicture/>
  }
}
