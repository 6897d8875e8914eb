// The number keys follow a suggestion, in the order that the two are shown, and Enter goes on.
import widgets/shortcuts { Command, Keys }
import ./reading
import ./rules/scene { Stance }

pub fn key_for(stance: Stance) -> Keys {
  if stance == :dare { "1" } else { "2" }
}

var listener = shortcuts.Listener()

// A key that's held down mustn't decide a day that the reader hasn't read.
pub fn press(event: KeyEvent) {
  if event.repeat { return }
  commands =
    Stance.all.map(stance => Command { id: stance, label: stance.name, keys: key_for(stance) })
  if @listener.press(event, commands) is some(stance) { reading.follow(:choose(stance)) }
}

// Enter also presses a suggestion's button, and holding it there mustn't skip the outcome.
pub fn press_enter(event: KeyEvent) {
  if event.repeat { return }
  if reading.mark is some(mark) and mark.stage() is :outcome(_, _) { reading.follow(:go_on) }
}
