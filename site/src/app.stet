import ./art/picture { CoverPicture, DayPicture }
import ./reading
import ./story/story { scenes }
import ./views/cover { Cover }
import ./views/day { Choosing, Outcome }

view Page() {
  <div class="spread">
    <div class="plate"><Picture/></div>
    <main class="leaf">
      if reading.mark is some(mark) {
        match mark.stage() {
          :choosing(day, offer) => <Choosing life={mark.life()} day={day} offer={offer}/>
          :outcome(day, turn) => <Outcome life={mark.life()} day={day} turn={turn}/>
          :over => <h1 id="heading" tabindex="-1">"The summer is over"</h1>
        }
      } else {
        <Cover/>
      }
    </main>
  </div>
}

view Picture() {
  if reading.mark is some(mark) {
    match mark.stage() {
      :choosing(day, _) | :outcome(day, _) => <DayPicture life={mark.life()} today={scenes[day]}/>
      :over => <CoverPicture/>
    }
  } else {
    <CoverPicture/>
  }
}
