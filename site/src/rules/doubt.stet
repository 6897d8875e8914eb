// Calling a voice out.
import json { Json }
import ./scene { Stance }
import ./suggestion { Turn }

pub const doubts_per_life = 3

// A doubt as it's saved. Days count from 0.
pub data Doubt is Json { day: Int, stance: Stance }

pub fn doubts_in(turns: [Turn]) -> Int { turns.count(turn => turn.doubt is not none) }
