// The figures that the ending gives.
import ./doubt { doubts_in, finding_for }
import ./suggestion { Turn, times_followed }

pub data Tally {
  blood: Int,
  reed: Int,
  // The days on which a voice wore a disguise, and those on which the reader followed it without
  // having caught it.
  disguises: Int,
  fooled: Int,
  // The doubts that were used, and those that were right.
  doubts: Int = 0,
  catches: Int = 0,
}

pub fn tally(turns: [Turn]) -> Tally {
  claim result.blood == turns.count(turn => turn.accepted().author == :blood)
  claim result.reed == turns.count(turn => turn.accepted().author == :reed)
  claim result.disguises == turns.count(
    turn => turn.accepted().is_disguised()
      or turn.offer.suggestion(turn.pick.opposite()).is_disguised()
  )
  claim result.fooled
    == turns.count(turn => turn.accepted().is_disguised() and turn.doubt != turn.pick)
  claim result.doubts == turns.count(turn => turn.doubt is not none)
  claim result.catches == turns.count(
    turn => (turn.doubt == :dare and turn.offer.dare.is_disguised())
      or (turn.doubt == :wait and turn.offer.wait.is_disguised())
  )
  claim result.blood + result.reed == turns.size
  claim result.fooled <= result.disguises and result.catches <= result.doubts

  Tally {
    blood: times_followed(turns, :blood),
    reed: times_followed(turns, :reed),
    disguises: turns.count(
      turn => turn.offer.dare.is_disguised() or turn.offer.wait.is_disguised()
    ),
    fooled: turns.count(turn => turn.accepted().is_disguised() and turn.doubt != turn.pick),
    doubts: doubts_in(turns),
    catches: turns.count(
      turn => turn.doubt is some(stance) and finding_for(turn.offer.suggestion(stance)) == :caught
    ),
  }
}

// Whether the summer could easily have gone the other way.
pub fn Tally.is_close(self) -> Bool { (@blood - @reed).abs() <= 3 }

expect Tally { blood: 5, reed: 8, disguises: 0, fooled: 0 }.is_close()
expect not Tally { blood: 9, reed: 4, disguises: 0, fooled: 0 }.is_close()
