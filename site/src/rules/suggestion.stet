// What the voices say on one day, and what the reader made of it.
import ./scene { Deed, Quarrel, Scene, Stance }
import ./voices { Kind, Phrase, Voice }

pub data Suggestion {
  author: Voice,
  deed: Deed,
  motive: Text,
  pet_name: Phrase,
  reason: Phrase,
  refrain: Phrase,
}

pub fn Suggestion.phrases(self) -> List<Phrase> { [@pet_name, @reason, @refrain] }

pub fn Suggestion.says(self, phrase: Phrase) -> Bool {
  claim result == @phrases().has(phrase)

  phrase == @pet_name or phrase == @reason or phrase == @refrain
}

pub fn Suggestion.borrows(self, phrase: Phrase) -> Bool {
  @says(phrase) and phrase.owner != @author
}

pub fn Suggestion.is_disguised(self) -> Bool {
  claim result == any phrase: Phrase { @says(phrase) and phrase.owner != @author }

  @pet_name.owner != @author or @reason.owner != @author or @refrain.owner != @author
}

// A day's two suggestions, one from each voice.
pub data Offer { dare: Suggestion, wait: Suggestion } where dare.author != wait.author

pub fn Offer.suggestion(self, stance: Stance) -> Suggestion {
  if stance == :dare { @dare } else { @wait }
}

// A day that has been decided, and which of its suggestions the reader doubted first, if either.
pub data Turn { offer: Offer, pick: Stance, doubt: Stance? = none }

pub fn Turn.accepted(self) -> Suggestion {
  claim result == if @pick == :dare { @offer.dare } else { @offer.wait }

  @offer.suggestion(@pick)
}

pub fn times_followed(turns: [Turn], voice: Voice) -> Int {
  // Many claims count by this, so it has one of its own: the reader dared just when the voice urged
  // it.
  claim result == turns.count(turn => (turn.pick == :dare) == (turn.offer.dare.author == voice))

  turns.count(turn => turn.accepted().author == voice)
}

// What a voice says when it speaks as itself. It goes round its favorite phrases, one to each beat,
// so that the reader soon knows them all.
pub fn speak_plainly(today: Scene, quarrel: Quarrel, stance: Stance, beat: Size) -> Suggestion {
  claim result.author == quarrel.author(stance) and result.deed == today.deed(stance)
  claim result.reason.kind == stance.reason_kind
  claim result.reason == quarrel.plea(stance).reason
    and result.motive == quarrel.plea(stance).motive
  claim result.pet_name.kind == :pet_name and result.refrain.kind == :refrain
  claim not result.is_disguised()

  author = quarrel.author(stance)
  plea = quarrel.plea(stance)
  Suggestion {
    author,
    deed: today.deed(stance),
    motive: plea.motive,
    pet_name: favorite(author, :pet_name, beat),
    reason: plea.reason,
    refrain: favorite(author, :refrain, beat),
  }
}

fn favorite(voice: Voice, kind: Kind, beat: Size) -> Phrase {
  favorites = voice.favorites(kind)
  favorites[beat % favorites.size]
}
