// The two advisers, and every phrase that they have to persuade with.
import json { Json }

pub table Voice | title: Str | family: Str {
  blood         | "Blood"    | "cuckoos"
  reed          | "Reed"     | "warblers"
}

pub Voice is Json

pub fn Voice.rival(self) -> Voice {
  claim result != self

  if self == :blood { :reed } else { :blood }
}

// A suggestion opens with a pet name, gives a reason and closes with a refrain. Reasons come in two
// kinds, so that one which is moved to another day still argues for the right sort of deed.
pub table Kind   | noun: Str {
  pet_name       | "a pet name"
  reason_to_dare | "a reason"
  reason_to_wait | "a reason"
  refrain        | "a refrain"
}

// A phrase's owner is the voice that coined it, whoever may be saying it now.
pub table Phrase  | owner: Voice | kind: Kind      | text: Str {
  changeling      | :blood       | :pet_name       | "Changeling"
  stranger        | :blood       | :pet_name       | "Stranger"
  grey_one        | :blood       | :pet_name       | "Grey one"
  older_hunger    | :blood       | :reason_to_dare | "Hunger is older than manners."
  no_one_coming   | :blood       | :reason_to_dare | "No one is coming to do it for you."
  made_for_more   | :blood       | :reason_to_dare | "You were made for more than mud and reeds."
  no_permission   | :blood       | :reason_to_dare | "The sky never gave anyone permission."
  keep_strength   | :blood       | :reason_to_wait | "Let the world spend its strength, and keep yours."
  win_by_watching | :blood       | :reason_to_wait | "Our kind wins by biding its time."
  comes_to_you    | :blood       | :reason_to_wait | "What is owed to you will come to you."
  in_the_egg      | :blood       | :refrain        | "You knew this in the egg."
  never_sorry     | :blood       | :refrain        | "Never say sorry."
  always_so       | :blood       | :refrain        | "It was always so."
  south_waits     | :blood       | :refrain        | "South is waiting."
  little_one      | :reed        | :pet_name       | "Little one"
  dear_heart      | :reed        | :pet_name       | "Dear heart"
  great_chick     | :reed        | :pet_name       | "My great chick"
  feathers_up     | :reed        | :reason_to_dare | "Brave is only love with its feathers up."
  counting_on_you | :reed        | :reason_to_dare | "Someone small is counting on you."
  fall_among_us   | :reed        | :reason_to_dare | "If you fall, you fall among family."
  fed_for_this    | :reed        | :reason_to_dare | "Every beakful we brought you was for this."
  enough_for_all  | :reed        | :reason_to_wait | "There is enough, if nobody snatches."
  reed_that_bends | :reed        | :reason_to_wait | "The reed that bends is standing in the morning."
  stay_close      | :reed        | :reason_to_wait | "Nothing was ever lost by staying close."
  there_now       | :reed        | :refrain        | "There, now."
  right_here      | :reed        | :refrain        | "We are right here."
  good_bird       | :reed        | :refrain        | "That’s our good bird."
  home_keeps      | :reed        | :refrain        | "Home will keep."
}

// The phrases of one kind that a voice coined. It's never lost for words of its own.
pub fn Voice.favorites(self, kind: Kind) -> List<Phrase> {
  claim not result.is_empty()
  claim every phrase in result { phrase.owner == self and phrase.kind == kind }

  Phrase.all.filter(phrase => phrase.owner == self and phrase.kind == kind)
}

// The reader sees only the text, so a phrase that both voices had coined could never be traced.
test "no two phrases read alike" {
  expect Set.of(Phrase.all.map(phrase => phrase.text)).size == Phrase.all.size
}

expect Voice.reed.favorites(:pet_name) == [:little_one, :dear_heart, :great_chick]
