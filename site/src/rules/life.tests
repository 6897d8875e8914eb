import ./suggestion { Suggestion }

fn words(said: Suggestion) -> List<Text> { said.phrases().map(phrase => phrase.text) }

// A whole life in which the reader somehow always follows one voice.
fn loyal_to(voice: Voice, seed: u32) -> Life {
  var life = Life(seed)
  while life.offer() is some(offer) {
    life.choose(if offer.dare.author == voice { :dare } else { :wait })
  }

  life
}

// The bits of `choices` are the thirteen picks.
fn life_from_bits(seed: u32, choices: u16) -> Life {
  replay(seed, List.filled_by(13, day => if (choices >> day) & 1 == 1 {
    Stance.dare
  } else {
    :wait
  }))
}

test "a voice only ever says its own words, or ones that the reader took" (
  seed: u32,
  choices: u16,
) {
  var taken = Set<Text>()
  for turn in life_from_bits(seed, choices).turns {
    for said in [turn.offer.dare, turn.offer.wait] {
      for phrase in said.phrases() { expect phrase.owner == said.author or taken.has(phrase.text) }
    }

    for text in words(turn.accepted()) { taken.add(text) }
  }
}

test "every reader meets a disguise, but never in the first three days" (seed: u32, choices: u16) {
  turns = life_from_bits(seed, choices).turns
  first = turns.find_where(turn => turn.offer.dare.is_disguised() or turn.offer.wait.is_disguised())
  expect first is some(3..=5)
}

test "a loyal reader flies with that voice, which never borrows" (seed: u32, voice: Voice) {
  life = loyal_to(voice, seed)
  expect life.family() == voice
  expect life.turns.all(turn => not turn.accepted().is_disguised())
  for turn in life.turns[5..] {
    ignored = turn.offer.suggestion(turn.pick.opposite())
    expect ignored.pet_name.owner == voice and ignored.refrain.owner == voice
  }
}

test "a reader who goes by the words alone can be carried off by the other family" {
  var stolen = 0
  for seed in 0..200 {
    var life = Life(u32(seed))
    while life.offer() is some(offer) {
      daring = offer.dare.phrases().count(phrase => phrase.owner == :reed)
      waiting = offer.wait.phrases().count(phrase => phrase.owner == :reed)
      life.choose(if daring >= waiting { :dare } else { :wait })
    }

    if life.family() == :blood { stolen += 1 }
  }

  expect 0 < stolen < 100
}

test "the sides differ from one life to the next" {
  for day in 3..13 {
    darers = List.filled_by(100, seed => quarrel_on(day, u32(seed)).author(:dare))
    expect 30 < darers.count(voice => voice == :blood) < 70
  }
}

test "a finished life takes no more picks" {
  expect replay(7, List.filled(20, Stance.dare)) == replay(7, List.filled(13, Stance.dare))
}

test "Pip is only in the story if her egg was kept" {
  expect replay(1, [:wait])
    .telling(scenes[1])
    .ends_with("at once. Pip can barely make the noise of one.")
  expect replay(1, [:dare]).telling(scenes[1]).ends_with("at once.")
}

test "a voice that speaks as itself doesn't repeat yesterday's words" (seed: u32, voice: Voice) {
  said = loyal_to(voice, seed).turns.map(turn => turn.accepted())
  for day in 1..said.size {
    expect said[day].pet_name != said[day - 1].pet_name
      and said[day].refrain != said[day - 1].refrain
  }
}

test "an edited bookmark keeps its picks, and leaves out the doubts that the rules forbid" {
  picks: List<Stance> = [:wait, :wait, :dare, :wait, :wait, :wait, :wait, :wait]
  asked: List<(Int, Stance)> = [
    (-1, :dare), (2, :wait), (3, :wait), (4, :dare), (4, :wait), (5, :dare), (6, :dare), (7, :dare),
    (8, :dare), (99, :dare),
  ]
  life = replay(1, picks, doubts: asked.map(((day, stance)) => Doubt { day, stance }))
  expect life.turns.map(turn => turn.pick) == picks
  expect life.turns.map(turn => turn.doubt?.name else "-").join(" ") == "- - - - dare dare dare -"
  expect life.doubt is none and life.doubts_left() == 0
}
