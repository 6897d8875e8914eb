import ./art/picture { CoverPicture, CrossingPicture, DayPicture }
import ./reading
import ./story/story { scenes }
import ./views/cover { Cover }
import ./views/day { Choosing, Outcome }
import ./views/ending { Guessing, Verdict }

view Page() {
  <div class="spread">
    <div class="plate"><Picture/></div>
    <main class="leaf">
      if reading.mark is some(mark) {
        match mark.stage() {
          :choosing(day, offer) => <Choosing life={mark.life()} day={day} offer={offer}/>
          :outcome(day, turn) => <Outcome life={mark.life()} day={day} turn={turn}/>
          :guessing => <Guessing/>
          :ending(family, guess) => <Verdict life={mark.life()} family={family} guess={guess}/>
        }
      } else {
        <Cover/>
      }
    </main>
  </div>
}

view Picture() {
  if reading.mark is some(mark) {
    match mark.stage() {
      :choosing(day, _) | :outcome(day, _) => <DayPicture life={mark.life()} today={scenes[day]}/>
      :guessing => <CrossingPicture family={none} has_pip={mark.life().has_pip()}/>
      :ending(family, _) => <CrossingPicture family={family} has_pip={mark.life().has_pip()}/>
    }
  } else {
    <CoverPicture/>
  }
}
