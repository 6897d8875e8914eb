// What the voices say on one day, and what the reader made of it.
import random { Rng }
import ./scene { Deed, Quarrel, Scene, Stance }
import ./voices { Kind, Phrase, Voice }

pub data Suggestion {
  author: Voice,
  deed: Deed,
  motive: Text,
  pet_name: Phrase,
  reason: Phrase,
  refrain: Phrase,
}

pub fn Suggestion.phrases(self) -> List<Phrase> { [@pet_name, @reason, @refrain] }

pub fn Suggestion.says(self, phrase: Phrase) -> Bool {
  phrase == @pet_name or phrase == @reason or phrase == @refrain
}

pub fn Suggestion.is_disguised(self) -> Bool {
  @pet_name.owner != @author or @reason.owner != @author or @refrain.owner != @author
}

// A day's two suggestions, one from each voice.
pub data Offer { dare: Suggestion, wait: Suggestion } where dare.author != wait.author

pub fn Offer.suggestion(self, stance: Stance) -> Suggestion {
  if stance == :dare { @dare } else { @wait }
}

// A day that has been decided.
pub data Turn { offer: Offer, pick: Stance }

pub fn Turn.accepted(self) -> Suggestion {
  claim result == if @pick == :dare { @offer.dare } else { @offer.wait }

  @offer.suggestion(@pick)
}

pub fn times_followed(turns: [Turn], voice: Voice) -> Int {
  turns.count(turn => turn.accepted().author == voice)
}

// What a voice says when it speaks as itself.
pub fn speak_plainly(today: Scene, quarrel: Quarrel, stance: Stance, edit dice: Rng) -> Suggestion {
  claim result.author == quarrel.author(stance) and result.deed == today.deed(stance)
  claim result.reason.kind == stance.reason_kind
  claim not result.is_disguised()

  author = quarrel.author(stance)
  plea = quarrel.plea(stance)
  Suggestion {
    author,
    deed: today.deed(stance),
    motive: plea.motive,
    pet_name: any_favorite(author, :pet_name, edit dice),
    reason: plea.reason,
    refrain: any_favorite(author, :refrain, edit dice),
  }
}

fn any_favorite(voice: Voice, kind: Kind, edit dice: Rng) -> Phrase {
  favorites = voice.favorites(kind)
  favorites[dice.below(favorites.size)]
}
