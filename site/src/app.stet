import ./art/picture { CoverPicture }
import ./reading
import ./views/cover { Cover }
import ./views/day { Choosing, Outcome }

view Page() {
  <div class="spread">
    <div class="plate"><CoverPicture/></div>
    <main class="leaf">
      if reading.mark is some(mark) {
        match mark.stage() {
          :choosing(day, offer) => <Choosing life={mark.life()} day={day} offer={offer}/>
          :outcome(day, turn) => <Outcome life={mark.life()} day={day} turn={turn}/>
          :over => <h1 id="heading" tabindex="-1">"The summer is over"</h1>
        }
      } else {
        <Cover/>
      }
    </main>
  </div>
}
