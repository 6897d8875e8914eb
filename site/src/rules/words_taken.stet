// What "Words you took" lists: each phrase, when it was first taken, and whether it's struck off.
import ./disguise { accepted_phrases, was_accepted }
import ./doubt { is_struck, past_strike_day }
import ./life { Life, promised_signed_days }
import ./scene { Stance }
import ./suggestion { Turn }
import ./voices { Phrase, Voice }

pub data TakenWord { key phrase: Phrase, times: Int }

// Every phrase that the reader has accepted, with the most successful first. Ties are in the order
// that they were heard, since the order of Phrase.all would give their owners away.
pub fn words_taken(turns: [Turn]) -> List<TakenWord> {
  claim every phrase: Phrase {
    (any word in result { word.phrase == phrase }) == was_accepted(phrase, turns)
  }

  claim every word in result {
    word.times == turns.sum(turn => turn.accepted().phrases().count(it => it == word.phrase))
  }

  claim every later in 0..result.size {
    every earlier in 0..later {
      result[earlier].phrase != result[later].phrase
        and result[earlier].times >= result[later].times
    }
  }

  claim every later in 0..result.size {
    every earlier in 0..later {
      result[earlier].times > result[later].times
        or is_heard_first(result[earlier].phrase, result[later].phrase, words_in_order(turns))
    }
  }

  heard = accepted_phrases(turns)
  commonest_first(count_each(heard), heard)
}

// Each phrase once, with how often it was heard, in the order that they were first heard.
fn count_each(heard: [Phrase]) -> List<TakenWord> {
  claim every phrase: Phrase {
    (any word in result { word.phrase == phrase }) == heard.has(phrase)
  }

  claim every word in result { word.times == heard.count(it => it == word.phrase) }
  claim is_in_order_heard(result, heard)

  var counts = Map<Phrase, Int>()
  for done, phrase in heard {
    // The map has just the phrases heard so far, each with its count so far.
    invariant every other: Phrase { counts.has(other) == heard[..done].has(other) }
    invariant every other, times in counts { times == heard[..done].count(it => it == other) }

    // A new key goes at the end, so the keys stay in the order that they were first heard.
    invariant every later in 0..counts.size {
      every earlier in 0..later {
        is_heard_first(counts.keys()[earlier], counts.keys()[later], heard)
      }
    }

    counts.get_or_insert(phrase, 0) += 1
  }

  counts.map((phrase, times) => TakenWord { phrase, times })
}

// The same words, sorted by their counts. Those that tie stay in the order that they were heard.
fn commonest_first(words: [TakenWord], heard: [Phrase]) -> List<TakenWord> {
  proved require is_in_order_heard(words, heard)
  claim is_permutation(result, words)
  claim every later in 0..result.size {
    every earlier in 0..later {
      result[earlier].times >= result[later].times
        and (result[earlier].times > result[later].times
          or is_heard_first(result[earlier].phrase, result[later].phrase, heard))
    }
  }

  ranked = words.sorted_by(it => -it.times)

  // Of any two words, the earlier is commoner or was heard first.
  prove every later in 0..ranked.size {
    every earlier in 0..later {
      ranked[earlier].times > ranked[later].times
        or is_heard_first(ranked[earlier].phrase, ranked[later].phrase, heard)
    }
  } by {
    // That holds for a tie because the sort is stable.
    tied_items_kept_order(ranked, words, earlier, later, (a, b) => -a.times < -b.times)
  }

  ranked
}

spec fn is_in_order_heard(words: [TakenWord], heard: [Phrase]) -> Bool {
  every later in 0..words.size {
    every earlier in 0..later {
      is_heard_first(words[earlier].phrase, words[later].phrase, heard)
    }
  }
}

spec fn words_in_order(turns: [Turn]) -> [Phrase] {
  turns.flat_map(turn => [
    turn.accepted().pet_name,
    turn.accepted().reason,
    turn.accepted().refrain,
  ])
}

spec fn is_heard_first(one: Phrase, other: Phrase, heard: [Phrase]) -> Bool {
  heard.find(one) is some(first) and heard.find(other) is some(second) and first < second
}

// "Words you took" promises that anything which it doesn't list can only come from its owner.
pub proof fn unlisted_words_come_from_their_owner(life: Life, stance: Stance, phrase: Phrase) {
  claim if life.offer() is some(offer) and offer.suggestion(stance).says(phrase) {
    is_listed = any word in words_taken(life.turns) { word.phrase == phrase }
    is_listed or offer.suggestion(stance).author == phrase.owner
  }
}

// The day on which the reader first took a phrase, and who said it, if they may know that yet.
pub data FirstTaking { day: Int, voice: Voice? }

// Naming the author of an unsigned suggestion would give it away, so that waits for the ending.
pub fn first_taking(phrase: Phrase, life: Life, is_ending: Bool) -> FirstTaking? {
  claim never panics
  claim (result is none) == not was_accepted(phrase, life.turns)
  claim if result is some(taking) {
    0 <= taking.day < life.turns.size
      and life.turns[taking.day].accepted().says(phrase)
      and not was_accepted(phrase, life.turns[..taking.day])
  }

  // A name is always true, and is never that of a voice which had only borrowed the phrase.
  claim if result is some(taking) and taking.voice is some(voice) {
    voice == life.turns[taking.day].accepted().author and voice == phrase.owner
  }

  // This doesn't go by is_signed, so it would catch a slip there.
  claim if result is some(taking) {
    then = life.turns[taking.day]
    (taking.voice is not none)
      == (is_ending or taking.day < promised_signed_days or then.doubt == then.pick)
  }

  day = try life.turns.find_where(turn => turn.accepted().says(phrase))
  turn = life.turns[day]
  is_named = is_ending or life.is_signed(day, turn.pick)
  FirstTaking { day, voice: if is_named { turn.accepted().author } else { none } }
}

// Nothing that the reader goes on to do changes a phrase's line, be it taking the phrase again,
// striking it off or restoring it. So before the ending, no later doubt makes it give an author
// away.
pub proof fn a_first_taking_stays_put(earlier: Life, later: Life, phrase: Phrase) {
  require earlier.turns.size <= later.turns.size
    and later.turns[..earlier.turns.size] == earlier.turns
  claim if first_taking(phrase, earlier, false) is some(taking) {
    first_taking(phrase, later, false) == taking
      and first_taking(phrase, later, true) == FirstTaking { day: taking.day, voice: phrase.owner }
  }
}

// The day of the catch for which the list marks a phrase as struck off. A catch is marked at once,
// though its day is still to be decided.
pub fn strike_day_including_today(phrase: Phrase, life: Life) -> Int? {
  spec is_caught_today = life.doubt is some(stance)
    and life.offer() is some(offer)
    and offer.suggestion(stance).says(phrase)
    and phrase.owner != offer.suggestion(stance).author
  claim (result is not none) == (is_caught_today or is_struck(phrase, life.turns))
  claim if is_caught_today {
    result == life.turns.size
  } else {
    result == past_strike_day(phrase, life.turns)
  }

  today = life.turns.size
  if life.doubt is some(stance) and life.said_on(today, stance).borrows(phrase) { return today }
  past_strike_day(phrase, life.turns)
}

// The list also promises that a struck phrase can't be borrowed again. So if one is on offer, it
// comes from its owner, unless this is the very suggestion that was caught with it.
pub proof fn struck_words_come_from_their_owner(life: Life, stance: Stance, phrase: Phrase) {
  claim if life.offer() is some(offer) and offer.suggestion(stance).says(phrase) {
    strike_day_including_today(phrase, life) is none
      or offer.suggestion(stance).author == phrase.owner
      or (life.doubt == stance and not is_struck(phrase, life.turns))
  }
}
