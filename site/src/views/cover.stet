import icons { Icon }
import ../reading
import ../rules/voices { Voice }
import ./name { Name }

pub view Cover() {
  <article class="passage cover">
    <h1 id="heading" tabindex="-1">"Two Voices " <em>"in the Nest"</em></h1>
    <p>
      "You are a cuckoo, about to hatch among warblers. You have one summer, thirteen choices, "
      "and no shortage of advice."
    </p>
    <Introductions/>
    <p>
      "Follow whichever you like. But the one that you ignore is listening, and it is a good mimic."
    </p>
    <button class="primary onward" on.click={reading.hatch()}>
      "Hatch"
      <Icon name={icons.egg}/>
    </button>
  </article>
}

table origin(voice: Voice) -> Str {
  :blood => "came with you in the egg."
  :reed  => "is taught by the birds who feed you."
}

view Introductions() {
  <div class="introductions">
    for voice in Voice.all {
      <div class="tinted voice-{voice.name}">
        <Name voice={voice}/>
        <p>{origin(voice)}</p>
        <p class="sample">
          "“{voice.favorites(:pet_name)[0].text}. {voice.favorites(:refrain)[0].text}”"
        </p>
      </div>
    }
  </div>
}
