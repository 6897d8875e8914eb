// What the ending works out from a life.
import ./suggestion { Turn, times_followed }

pub data Tally {
  blood: Int,
  reed: Int,
  // The days on which a voice wore a disguise, and those on which the reader followed it.
  disguises: Int,
  fooled: Int,
}

pub fn tally(turns: [Turn]) -> Tally {
  claim result.blood + result.reed == turns.size
  claim result.fooled <= result.disguises

  Tally {
    blood: times_followed(turns, :blood),
    reed: times_followed(turns, :reed),
    disguises: turns.count(
      turn => turn.offer.dare.is_disguised() or turn.offer.wait.is_disguised()
    ),
    fooled: turns.count(turn => turn.accepted().is_disguised()),
  }
}

// Whether the summer could easily have gone the other way.
pub fn Tally.is_close(self) -> Bool { (@blood - @reed).abs() <= 3 }
