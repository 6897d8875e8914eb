// Small views that several screens share.
import icons { Icon }
import ../rules/voices { Voice }

// A voice's name and emblem, so that it's never told by color alone.
pub view Name(voice: Voice) {
  <span class="name voice-{voice.name}">
    <Icon name={if voice == :blood { icons.droplet } else { icons.wheat }}/>
    {voice.title}
  </span>
}

// A button that turns the page. It ignores the second half of a double click, which would otherwise
// press whatever the new page has in the same spot.
pub view PageButton(on.press, children: view(), ...button) {
  <button type="button" on.click={if event.click_count <= 1 { on.press() }} ...>
    children()
  </button>
}
