// A suggestion as it's read: the pet name and the deed, and then the reason and the refrain.
import ../rules/suggestion { Suggestion }
import ../rules/voices { Phrase }

pub view Sentence(said: Suggestion, is_signed: Bool) {
  <span class="urging">
    <Phrases phrases={[said.pet_name]} then=", " said={said} is_signed={is_signed}/>
    <strong>{said.deed.action}</strong>
    ". "
  </span>
  <span class="reasons">
    <Phrases phrases={[said.reason, said.refrain]} said={said} is_signed={is_signed}/>
  </span>
}

// Underlining what was borrowed would give the author away, so unsigned phrases are one plain text.
view Phrases(phrases: List<Phrase>, then: Str = "", said: Suggestion, is_signed: Bool) {
  if is_signed {
    for i, phrase in phrases key i {
      if i > 0 { " " }
      if said.borrows(phrase) {
        <mark class="voice-{phrase.owner.name}">{phrase.text}</mark>
      } else {
        {phrase.text}
      }
    }
    {then}
  } else {
    "{phrases.map(phrase => phrase.text).join(" ")}{then}"
  }
}
