import icons { Icon }
import ../rules/voices { Voice }

// A voice's name and emblem, so that it's never told by color alone.
pub view Name(voice: Voice) {
  <span class="name voice-{voice.name}">
    <Icon name={if voice == :blood { icons.droplet } else { icons.wheat }}/>
    {voice.title}
  </span>
}
