// One cuckoo's summer so far. The brief's three rules are claims on this type, so no page can hold
// a life that breaks them.
import random
import ../story/story { scenes }
import ./disguise { borrows_fairly, borrows_on_time, disguise, loser }
import ./doubt { Doubt, doubts_in, doubts_per_life, finding_for }
import ./scene { Episode, Plea, Quarrel, Scene, Stance }
import ./suggestion { Offer, Suggestion, Turn, speak_plainly, times_followed }
import ./voices { Phrase, Voice }

// The voices sign their suggestions for this many days.
pub const signed_days = 3

// The claims go by these, and the code by signed_days and doubts_per_life. They're kept apart so
// that a slip in one of the code's numbers fails a proof, and doesn't change the promise with it.
pub const promised_signed_days = 3
const promised_doubts = 3

pub type Life {
  pub readonly seed: u32,
  pub readonly turns: List<Turn>,
  // The suggestion that has been doubted on the day that's still to be decided. Like a turn, it has
  // no room for a second.
  pub readonly doubt: Stance? = none,
}
  claim @turns.size <= scenes.size
  claim every day, turn in @turns { is_honest(turn.offer, @seed, @turns[..day]) }
  // No life has more than three doubts, or one before the fourth choice.
  claim @turns.count(turn => turn.doubt is not none) + (if @doubt is none { 0 } else { 1 })
    <= promised_doubts
  claim every day, turn in @turns { turn.doubt is none or day >= promised_signed_days }
  claim @doubt is none or promised_signed_days <= @turns.size < scenes.size
  // No life follows a withdrawn suggestion.
  claim every turn in @turns { turn.doubt != turn.pick or turn.accepted().is_disguised() }

// The rules that an offer keeps, when it's made after the turns in `past`.
pub spec fn is_honest(offer: Offer, seed: u32, past: [Turn]) -> Bool {
  past.size < scenes.size and every stance: Stance {
    said = offer.suggestion(stance)
    plea = quarrel_on(past.size, seed).plea(stance)

    // A voice borrows only phrases from suggestions that the reader has accepted, and none that's
    // struck off.
    borrows_fairly(said, past)
      // Disguise never misstates the action, or argues for the other one.
      and said.deed == scenes[past.size].deed(stance)
      and said.reason.kind == stance.reason_kind
      // The author was fixed at hatching: it depends on the seed and the day, and on no choice.
      and said.author == quarrel_on(past.size, seed).author(stance)
      // The motive is the author's own, and so is a reason that isn't borrowed.
      and said.motive == plea.motive
      and (said.reason == plea.reason or said.reason.owner != said.author)
      // Borrowed or not, each phrase is of the kind that its place calls for.
      and said.pet_name.kind == :pet_name
      and said.refrain.kind == :refrain
  }
}

spec fn pleads(said: Suggestion, plea: Plea) -> Bool {
  said.author == plea.reason.owner and said.motive == plea.motive
}

// Which voice takes which side on a day, counting the days from 0.
pub fn quarrel_on(day: Int, seed: u32) -> Quarrel {
  require 0 <= day < scenes.size

  quarrels = scenes[day].quarrels
  var dice = random.stream(seed, day)
  quarrels[dice.below(quarrels.size)]
}

pub fn Life.new(seed: u32) -> Life {
  claim result.seed == seed and result.turns.is_empty() and result.doubt is none

  Life { seed, turns: [] }
}

pub fn Life.is_over(self) -> Bool { @turns.size == scenes.size }

// What the voices suggest next, until the summer is over.
pub fn Life.offer(self) -> Offer? {
  claim (result is none) == @is_over()
  claim if result is some(offer) { is_honest(offer, @seed, @turns) }

  // No voice is blamed for the other's deed or motive. This reads the story's own fields, so it
  // would catch a slip in a helper that is_honest shares with the code.
  claim if result is some(offer) {
    today = scenes[@turns.size]
    offer.dare.deed == today.dare
      and offer.dare.reason.kind == :reason_to_dare
      and offer.wait.deed == today.wait
      and offer.wait.reason.kind == :reason_to_wait
      and any sides in today.quarrels {
        pleads(offer.dare, sides.dare) and pleads(offer.wait, sides.wait)
      }
  }

  // The reader is never deceived while the voices give their names, or by the voice that's ahead.
  claim if result is some(offer) {
    every said in [offer.dare, offer.wait] {
      is_ahead = times_followed(@turns, said.author) > times_followed(@turns, said.author.rival())
      if @turns.size < promised_signed_days or is_ahead { not said.is_disguised() }
    }
  }

  // An ignored loser does borrow, so voices that never did wouldn't pass.
  claim if result is some(offer) {
    borrows_on_time(offer.dare, @turns) and borrows_on_time(offer.wait, @turns)
  }

  if @is_over() { return none }
  day = @turns.size
  quarrel = quarrel_on(day, @seed)
  dare = speak_plainly(scenes[day], quarrel, :dare, day + @seed)
  wait = speak_plainly(scenes[day], quarrel, :wait, day + @seed)

  // Borrowing has its own stream, so that it gives no hint of how the sides were drawn.
  var dice = random.stream(@seed, scenes.size + day)
  Offer { dare: disguise(dare, @turns, edit dice), wait: disguise(wait, @turns, edit dice) }
}

pub fn Life.doubts_left(self) -> Int {
  spec spent = @turns.count(turn => turn.doubt is not none) + (if @doubt is none { 0 } else { 1 })
  claim result == promised_doubts - spent and result >= 0

  doubts_per_life - doubts_in(@turns) - (if @doubt is none { 0 } else { 1 })
}

pub fn Life.can_doubt(self) -> Bool {
  claim result
    == (promised_signed_days <= @turns.size < scenes.size and @doubt is none and @doubts_left() > 0)

  @turns.size >= signed_days and not @is_over() and @doubt is none and @doubts_left() > 0
}

// Spends a doubt on one of today's suggestions, and changes nothing that has been said.
pub fn Life.call_out(edit self, stance: Stance) {
  claim @seed == old @seed and @turns == old @turns and @offer() == (old self).offer()
  claim if (old self).can_doubt() { @doubt == stance } else { @doubt == old @doubt }

  if @can_doubt() { @doubt = stance }
}

// A voice that's doubted when it has borrowed nothing takes its suggestion back.
pub fn Life.is_withdrawn(self, stance: Stance) -> Bool {
  @doubt == stance and @offer() is some(offer) and finding_for(offer.suggestion(stance)) == :wronged
}

// Records the very offer that was shown, and leaves the past as it was.
pub fn Life.choose(edit self, pick: Stance) {
  claim @seed == old @seed
  claim if (old self).offer() is some(offer) and not (old self).is_withdrawn(pick) {
    @turns == old @turns + [Turn { offer, pick, doubt: old @doubt }] and @doubt is none
  } else {
    self == old self
  }

  if @is_withdrawn(pick) { return }
  offer = @offer() else return
  @turns.push(Turn { offer, pick, doubt: @doubt })
  @doubt = none
}

// The reader flies with the family of the voice that they really followed more.
pub fn Life.family(self) -> Voice? {
  claim (result is none) == not @is_over()
  claim if result is some(voice) {
    times_followed(@turns, voice) > times_followed(@turns, voice.rival())
  }

  if not @is_over() { return none }
  if times_followed(@turns, :blood) > times_followed(@turns, :reed) { :blood } else { :reed }
}

// Takes a saved pick, and then the doubt that was saved for the next day, if there is one.
fn Life.relive(edit self, pick: Stance, doubts: [Doubt]) {
  // Only an edited bookmark follows what was withdrawn. Every later day rests on the pick, so it's
  // the doubt that gives way.
  if @is_withdrawn(pick) { @doubt = none }
  @choose(pick)
  day = @turns.size
  if doubts.first_where(it => it.day == day) is some(saved) { @call_out(saved.stance) }
}

// A life is the one before its last pick, and then that pick. So a later pick can't reach back.
pub spec fn lived_through(seed: u32, picks: [Stance], doubts: [Doubt]) -> Life {
  last = picks.last() else return Life(seed)
  var life = lived_through(seed, picks[..picks.size - 1], doubts)
  life.relive(last, doubts)
  life
}

// A new doubt can't reach back either. It changes nothing until its day, and then only `doubt`.
pub proof fn a_doubt_waits_for_its_day(
  seed: u32,
  picks: [Stance],
  doubts: [Doubt],
  more: [Doubt],
  latest: Doubt,
) {
  require more == doubts + [latest] and latest.day >= picks.size

  spec before = lived_through(seed, picks, doubts)
  claim before.turns.size <= picks.size
  claim if latest.day == before.turns.size and before.can_doubt() {
    lived_through(seed, picks, more) == Life { ..before, doubt: latest.stance }
  }

  claim if latest.day > picks.size { lived_through(seed, picks, more) == before }

  if picks.size > 0 {
    a_doubt_waits_for_its_day(seed, picks[..picks.size - 1], doubts, more, latest)
  }
}

// The life that these picks and doubts lead to. Picks beyond the last day are ignored, and so are
// doubts that the rules forbid.
pub fn replay(seed: u32, picks: [Stance], doubts: [Doubt] = []) -> Life {
  claim result.seed == seed and result.turns.size == min(picks.size, scenes.size)
  claim every day, turn in result.turns { turn.pick == picks[day] }
  claim result == lived_through(seed, picks, doubts)

  var life = Life(seed)
  for pick in picks { life.relive(pick, doubts) }

  life
}

// Whether the day has been decided, or is the one that's to be decided now.
pub fn Life.has_reached(self, day: Int) -> Bool { 0 <= day <= @turns.size and day < scenes.size }

pub fn Life.said_on(self, day: Int, stance: Stance) -> Suggestion {
  require @has_reached(day)
  claim if day < @turns.size { result == @turns[day].offer.suggestion(stance) }
  claim if day == @turns.size {
    @offer() is some(offer) and result == offer.suggestion(stance)
  }

  claim borrows_fairly(result, @turns[..day])

  if day < @turns.size { return @turns[day].offer.suggestion(stance) }
  (@offer() else panic("a life with a day to decide has an offer")).suggestion(stance)
}

// A catch is never for nothing. This doesn't go by is_struck, so it would catch a slip there: a
// phrase that was caught is borrowed again only once the reader has had it from its owner.
pub proof fn caught_words_stay_lost(
  life: Life,
  caught: Int,
  later: Int,
  stance: Stance,
  phrase: Phrase,
) {
  require 0 <= caught < later and life.has_reached(later)
  claim if life.turns[caught].doubt is some(doubted) {
    thief = life.said_on(caught, doubted)
    again = life.said_on(later, stance)
    if thief.says(phrase)
        and again.says(phrase)
        and thief.author != phrase.owner
        and again.author != phrase.owner {
      any day in caught..later {
        life.turns[day].accepted().author == phrase.owner
          and life.turns[day].accepted().says(phrase)
      }
    }
  }
}

// Which of a day's suggestions the reader doubted, if either.
pub fn Life.doubt_on(self, day: Int) -> Stance? {
  require @has_reached(day)

  if day < @turns.size { @turns[day].doubt } else { @doubt }
}

// Whether a suggestion bears its author's name before the ending.
pub fn Life.is_signed(self, day: Int, stance: Stance) -> Bool {
  require @has_reached(day)

  day < signed_days or @doubt_on(day) == stance
}

// What the reader did in an episode, or none if it's still to come.
pub fn Life.pick_in(self, episode: Episode) -> Stance? { @turns.get(Int(episode))?.pick }

// Whether the other egg was left to hatch.
pub fn Life.has_pip(self) -> Bool { @pick_in(:other_egg) == :wait }

// A day's telling, with the echoes of what the reader did before it.
pub fn Life.telling(self, today: Scene) -> Text {
  heard = today.echoes.filter(echo => @pick_in(echo.of) == echo.after)
  ([today.telling] + heard.map(echo => echo.text)).join(" ")
}
