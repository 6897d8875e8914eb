// The shape of one day in the story. The days themselves are written out in ../story.
import json { Json }
import ./voices { Kind, Phrase, Voice }

// Every day offers one bold deed and one patient one.
pub table Stance | reason_kind: Kind {
  dare           | :reason_to_dare
  wait           | :reason_to_wait
}

pub Stance is Json

pub fn Stance.opposite(self) -> Stance {
  if self == :dare { :wait } else { :dare }
}

// The action is worded to follow both "Little one," and "You chose to".
pub data Deed { action: Text, outcome: Text }

// A voice's case for a deed: the reason that it gives when it speaks as itself, and what it's
// really after, which the reader learns only at the end.
pub data Plea { reason: Phrase, motive: Text }

// One way for the voices to take sides. Each plea's author is the owner of its reason.
pub data Quarrel { dare: Plea, wait: Plea }
  where dare.reason.kind == :reason_to_dare
    and wait.reason.kind == :reason_to_wait
    and dare.reason.owner != wait.reason.owner

pub fn Quarrel.plea(self, stance: Stance) -> Plea {
  if stance == :dare { @dare } else { @wait }
}

pub fn Quarrel.author(self, stance: Stance) -> Voice { @plea(stance).reason.owner }

// On most days either voice might want either deed, so that the deed doesn't give its author away.
pub type Quarrels = List<Quarrel> where it.size >= 1

pub type Episode =
  | other_egg
  | red_mouth
  | crow
  | rain
  | broken_nest
  | willow
  | caterpillar
  | mob
  | grey_bird
  | last_beakful
  | stars
  | north_wind
  | sea

pub table Chapter | numeral: Str | title: Str {
  hunger          | "I"          | "Hunger"
  flying          | "II"         | "Flying lessons"
  departure       | "III"        | "Departure"
}

// A sentence that joins a day's telling if the reader did a certain thing on an earlier one.
pub data Echo { of: Episode, after: Stance, text: Text }

pub data Scene {
  episode: Episode,
  chapter: Chapter,
  day: Int,
  title: Text,
  telling: Text,
  echoes: List<Echo> = [],
  dare: Deed,
  wait: Deed,
  quarrels: Quarrels,
}

pub fn Scene.deed(self, stance: Stance) -> Deed {
  if stance == :dare { @dare } else { @wait }
}
