import random
import ./scene { Deed }
import ./suggestion { Offer }

const blood_dares = Suggestion {
  author: :blood,
  deed: Deed { action: "jump", outcome: "You jump." },
  motive: "",
  pet_name: :stranger,
  reason: :older_hunger,
  refrain: :always_so,
}

const reed_waits = Suggestion {
  author: :reed,
  deed: Deed { action: "sit", outcome: "You sit." },
  motive: "",
  pet_name: :dear_heart,
  reason: :stay_close,
  refrain: :there_now,
}

const blood_waits = Suggestion { ..blood_dares, deed: reed_waits.deed, reason: :keep_strength }

// Each letter is a day on which Blood or Reed was followed.
fn history(letters: Str) -> List<Turn> {
  offer = Offer { dare: blood_dares, wait: reed_waits }
  letters.bytes.map(letter => Turn { offer, pick: if letter == 'b' { :dare } else { :wait } })
}

fn worded(plain: Suggestion, letters: Str) -> List<Phrase> {
  var dice = random.new(1)
  disguise(plain, history(letters), edit dice).phrases()
}

test "the loser stays the loser until it gets ahead" {
  expect loser(history("")) is none
  expect loser(history("r")) == :blood
  expect loser(history("rb")) == :blood
  expect loser(history("rbb")) == :reed
  expect loser(history("rbbr")) == :reed
}

test "an ignored voice takes a pet name, then a reason, then a refrain" {
  expect worded(blood_waits, "rr") == [:stranger, :keep_strength, :always_so]
  expect worded(blood_waits, "rrr") == [:dear_heart, :keep_strength, :always_so]
  expect worded(blood_waits, "rrrr") == [:dear_heart, :stay_close, :always_so]
  expect worded(blood_waits, "rrrrr") == [:dear_heart, :stay_close, :there_now]
}

test "a reason for waiting is never borrowed to urge a dare" {
  expect worded(blood_dares, "rrrrr") == [:dear_heart, :older_hunger, :there_now]
}

test "a voice drops its disguise once it's ahead, and its rival takes one up" {
  expect worded(blood_waits, "rrrbbb") == [:dear_heart, :keep_strength, :always_so]
  expect worded(reed_waits, "rrrbbb") == reed_waits.phrases()
  expect worded(blood_waits, "rrrbbbb") == blood_waits.phrases()
  expect worded(reed_waits, "rrrbbbb") == [:stranger, :stay_close, :there_now]
}
