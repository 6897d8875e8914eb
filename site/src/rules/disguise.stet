// How the voice that's losing learns to sound like the other.
import random { Rng }
import ./doubt { is_struck, past_strike_day }
import ./suggestion { Suggestion, Turn, times_followed }
import ./voices { Kind, Phrase, Voice }

// A voice puts up with being turned down this many times before it tries anything.
const patience = 2

// The loser is the voice that has been followed less. Drawing level isn't enough to shed the part,
// so in a tie it's the one that has just caught up.
pub fn loser(past: [Turn]) -> Voice? {
  claim (result is none) == past.is_empty()
  claim if result is some(voice) {
    times_followed(past, voice) <= times_followed(past, voice.rival())
  }

  // In a tie, it was the loser before the latest choice too.
  claim if result is some(voice) and times_followed(past, :blood) == times_followed(past, :reed) {
    earlier = past[..past.size - 1]
    times_followed(earlier, voice) < times_followed(earlier, voice.rival())
  }

  latest = try past.last()
  lead = times_followed(past, :blood) - times_followed(past, :reed)
  if lead > 0 { :reed } else if lead < 0 { :blood } else { latest.accepted().author }
}

// How many of a suggestion's three phrases this voice will try to borrow.
pub fn cunning(voice: Voice, past: [Turn]) -> Int {
  if loser(past) != voice { return 0 }
  (times_followed(past, voice.rival()) - patience).clamp(0, 3)
}

// The phrases that have persuaded the reader, each as often as it did.
pub fn accepted_phrases(past: [Turn]) -> List<Phrase> {
  claim every phrase: Phrase { result.has(phrase) == was_accepted(phrase, past) }
  claim every phrase: Phrase {
    result.count(it => it == phrase)
      == past.sum(turn => turn.accepted().phrases().count(it => it == phrase))
  }

  past.flat_map(turn => turn.accepted().phrases())
}

pub spec fn was_accepted(phrase: Phrase, past: [Turn]) -> Bool {
  any turn in past { turn.accepted().says(phrase) }
}

// Every phrase in the suggestion is its author's own, or comes from one that the reader accepted
// and isn't struck off.
pub spec fn borrows_fairly(said: Suggestion, past: [Turn]) -> Bool {
  every phrase in [said.pet_name, said.reason, said.refrain] {
    phrase.owner == said.author or (was_accepted(phrase, past) and not is_struck(phrase, past))
  }
}

spec fn can_borrow(voice: Voice, kind: Kind, past: [Turn]) -> Bool {
  any other: Phrase {
    other.kind == kind
      and other.owner != voice
      and was_accepted(other, past)
      and not is_struck(other, past)
  }
}

// Only the loser borrows: a pet name once it has been turned down three times, a reason at four and
// a refrain at five. From then on it always does, if there's one to be had. The numbers are
// written out, and not counted from `patience`, so that a slip there fails a proof.
pub spec fn borrows_on_time(said: Suggestion, past: [Turn]) -> Bool {
  voice = said.author
  snubs = if loser(past) == voice { times_followed(past, voice.rival()) } else { 0 }
  (said.pet_name.owner != voice) == (snubs >= 3 and can_borrow(voice, said.pet_name.kind, past))
    and (said.reason.owner != voice) == (snubs >= 4 and can_borrow(voice, said.reason.kind, past))
    and (said.refrain.owner != voice) == (snubs >= 5 and can_borrow(voice, said.refrain.kind, past))
}

// The loser takes its rival's pet names first, then its reasons, and last its refrains.
pub fn disguise(plain: Suggestion, past: [Turn], edit dice: Rng) -> Suggestion {
  proved require not plain.is_disguised()
  claim borrows_fairly(result, past)
  claim borrows_on_time(result, past)
  claim result.author == plain.author
    and result.deed == plain.deed
    and result.motive == plain.motive
  claim result.reason.kind == plain.reason.kind
  claim result.reason == plain.reason or result.reason.owner != plain.author
  claim result.pet_name.kind == plain.pet_name.kind and result.refrain.kind == plain.refrain.kind
  claim if loser(past) != plain.author or past.size <= patience { result == plain }

  depth = cunning(plain.author, past)
  var said = plain
  if depth >= 1 { said.pet_name = borrow(plain.pet_name, past, edit dice) }
  if depth >= 2 { said.reason = borrow(plain.reason, past, edit dice) }
  if depth >= 3 { said.refrain = borrow(plain.refrain, past, edit dice) }
  said
}

// Swaps a phrase for one of the rival's that does the same job, if any has been accepted and
// isn't struck off. The more often one has worked, the likelier it is to be taken.
fn borrow(own: Phrase, past: [Turn], edit dice: Rng) -> Phrase {
  claim result == own or (was_accepted(result, past) and not is_struck(result, past))
  claim result.kind == own.kind
  claim (result.owner != own.owner) == can_borrow(own.owner, own.kind, past)

  loot = accepted_phrases(past).filter(
    phrase => phrase.kind == own.kind
      and phrase.owner != own.owner
      and past_strike_day(phrase, past) is none
  )
  if loot.is_empty() { own } else { loot[dice.below(loot.size)] }
}
