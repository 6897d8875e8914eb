// A saved life outlasts a new release. Only its seed, picks, doubts and guess are saved, so all
// that decides its suggestions has to stay as it is: the phrases and their order, the deeds, each
// day's sides and reasons, what's struck off and restored, and every throw of the dice.
//
// If a test here fails, don't update its answers. Undo the edit, or give it to newly hatched lives
// only, by a new field in Bookmark that the bookmarks below don't have.
import fnv
import json
import test_tabs { css }
import ./helpers { heading, moves, open_after, open_saved, play }
import ./rules/answer { answer_on }
import ./rules/bookmark { Bookmark }
import ./rules/life { Life }
import ./rules/scene { Stance }
import ./rules/suggestion { Suggestion }

table spelling(stance: Stance) -> Str {
  :dare => `"dare"`
  :wait => `"wait"`
}

// The bookmark is spelled out as browsers hold it, so that it can't gain a field when Bookmark
// does. A life with no doubts is spelled as it was before there were any.
fn reopen(seed: u32, letters: Str) -> Life {
  var picks = List<Text>(), doubts = List<Text>()
  for move in moves(letters) {
    match move {
      :choose(stance) => picks.push(spelling(stance))
      :doubt(stance) => doubts.push("\{\"day\":{picks.size},\"stance\":{spelling(stance)}}")
    }
  }

  var fields = "\"seed\":{seed},\"picks\":[{picks.join(",")}],\"is_lingering\":false,\"guess\":null"
  if not doubts.is_empty() { fields.add(",\"doubts\":[{doubts.join(",")}]") }
  json.decode<Bookmark>("\{{fields}}").life()
}

fn wording(said: Suggestion) -> Text {
  "{said.author.title}: {said.pet_name.text}, {said.deed.action}. {said.reason.text} {said.refrain.text}"
}

// All that has to be kept. It leaves out the tellings, outcomes and motives, which may be edited.
fn record(life: Life) -> List<Text> {
  family = life.family() else panic("Saved lives would change: a finished one is no longer over.")
  life.turns.flat_map(turn => [wording(turn.offer.dare), wording(turn.offer.wait)])
    + ["Flies with {family.title}"]
}

const one_life: List<Text> = [
  "Blood: Stranger, heave the egg over the rim. Hunger is older than manners. Never say sorry.",
  "Reed: Dear heart, curl around the egg and keep it warm. There is enough, if nobody snatches. We are right here.",
  "Blood: Grey one, scream like a whole brood. You were made for more than mud and reeds. It was always so.",
  "Reed: My great chick, close your beak and wait to be fed. The reed that bends is standing in the morning. That’s our good bird.",
  "Reed: Little one, rear up and hiss at the crow. Brave is only love with its feathers up. Home will keep.",
  "Blood: Changeling, lie flat and let her lead him away. Let the world spend its strength, and keep yours. South is waiting.",
  "Blood: Stranger, lean out over the water and seize the snail. No one is coming to do it for you. You knew this in the egg.",
  "Reed: Grey one, spread your wings over the nest and sleep. The reed that bends is standing in the morning. There, now.",
  "Blood: Grey one, climb out onto the reeds. You were made for more than mud and reeds. Never say sorry.",
  "Reed: Grey one, sit very still until it is mended. Nothing was ever lost by staying close. We are right here.",
  "Reed: Grey one, let go and fly for the willow. If you fall, you fall among family. That’s our good bird.",
  "Blood: Changeling, hold tight and beat your wings where you are. Our kind wins by biding its time. It was always so.",
  "Reed: Changeling, drop down and eat the caterpillar. Hunger is older than manners. Home will keep.",
  "Blood: Stranger, stay on the branch and wait for greenfly. What is owed to you will come to you. South is waiting.",
  "Blood: Grey one, fly straight through the middle of them. The sky never gave anyone permission. You knew this in the egg.",
  "Reed: Grey one, fold your wings and sit small until they tire. What is owed to you will come to you. South is waiting.",
  "Reed: Grey one, fly up and land beside her. Hunger is older than manners. It was always so.",
  "Blood: Changeling, keep to the leaves and watch her go. Our kind wins by biding its time. Never say sorry.",
  "Reed: Grey one, fly off and catch your own supper. You were made for more than mud and reeds. Never say sorry.",
  "Blood: Stranger, open your beak one more time. What is owed to you will come to you. It was always so.",
  "Blood: Grey one, climb into the dark and try the stars. The sky never gave anyone permission. South is waiting.",
  "Reed: Stranger, tuck in your head and roost until morning. What is owed to you will come to you. South is waiting.",
  "Reed: Grey one, leave tonight, on the wind. You were made for more than mud and reeds. Never say sorry.",
  "Blood: Changeling, stay and fatten for three more days. Let the world spend its strength, and keep yours. You knew this in the egg.",
  "Blood: Stranger, launch out over the sea, into the night. No one is coming to do it for you. Never say sorry.",
  "Reed: Stranger, wait on the cliff for first light. Our kind wins by biding its time. It was always so.",
  "Flies with Blood",
]

// The fingerprint below catches more, but this shows the words that changed.
test "saved lives would change if this one read any differently" {
  for i, line in record(reopen(1, "ddwwwwwwwwwww")) { expect line == one_life[i] }
}

// There's a life for each of the 8,192 ways to pick, and each has a seed of its own.
test "saved lives would change if their fingerprint did" {
  var fingerprint: u64 = 0
  for number in 0..8192 {
    letters = List.filled_by(13, day => if (number >> day) & 1 == 1 { "d" } else { "w" }).join("")
    life = reopen(fnv.hash_32(letters), letters)
    fingerprint = fnv.hash_64(record(life).join("\n"), earlier: fingerprint)
  }

  expect fingerprint == 7535748214601550749
}

test "saved lives would change if the page gave days 4 and 8 other refrains" with test_tabs {
  tab = open_after("d")
  tab.click(css("#choose-dare"))
  expect tab.texts(css(".urging, .reasons")).join(" ")
    == "Grey one, scream like a whole brood. You were made for more than mud and reeds. It was always so."
  tab.click("Go on")
  tab.click(css("#choose-wait"))
  expect tab.texts(css(".reasons")).join("").ends_with("South is waiting.")
}

test "a life that was saved before there were doubts has three, and reads as it did"
    with test_tabs {
  set_time_limit(120s)
  tab = open_saved(`{"seed":1,"picks":["dare","dare","wait"],"is_lingering":false,"guess":null}`)
  expect heading(tab) == "Three days of rain"
  for day in 3..13 {
    expect tab.texts(css(".doubts-left")) == ["3 doubts left"]
    for i, shown in tab.texts(css(".slip")) { expect one_life[2 * day + i].ends_with(": {shown}") }
    play(tab, "w")
  }

  tab.click("Mostly Blood")
  expect heading(tab) == "You fly with the cuckoos"
  expect tab.texts(css(".tally dd")).last() == "none used"
}

// What each doubt found. It leaves out the answers' wording, which may be edited.
fn findings(life: Life) -> List<Text> {
  var found = List<Text>()
  for day in 0..life.turns.size {
    if answer_on(life, day) is some(answer) {
      found.push("{day}: {answer.voice.name} {answer.finding.name}")
    }
  }

  found
}

test "saved lives would change if this one's doubts had other results" {
  life = reopen(1, "wwdwDwWwwwDwdwww")
  expect findings(life) == ["4: blood caught", "5: blood caught", "8: reed wronged"]
  offered = life.turns[5..9].flat_map(turn => [turn.offer.dare, turn.offer.wait])
  expect offered.filter(said => said.is_disguised()).map(wording) == [
    "Blood: Dear heart, hold tight and beat your wings where you are. Nothing was ever lost by staying close. There, now.",
    "Blood: Little one, stay on the branch and wait for greenfly. The reed that bends is standing in the morning. That’s our good bird.",
    "Blood: My great chick, fly straight through the middle of them. The sky never gave anyone permission. We are right here.",
    "Blood: Little one, keep to the leaves and watch her go. The reed that bends is standing in the morning. We are right here.",
  ]
}

// These have up to three doubts each, on any days. Where one would have withdrawn the suggestion
// that's then followed, it's left out, as in any edited bookmark.
test "saved lives with doubts would change if their fingerprint did" {
  set_time_limit(120s)
  var fingerprint: u64 = 0
  for number in 0..4096 {
    seed = fnv.hash_32("life {number}")
    letters = List.filled_by(13, day => {
      doubted = [3 + number % 10, 3 + number / 10 % 10, 3 + number / 100 % 10]
      doubt = if not doubted.has(day) {
        ""
      } else if (seed >> (day + 13)) & 1 == 1 {
        "D"
      } else {
        "W"
      }

      "{doubt}{if (seed >> day) & 1 == 1 { "d" } else { "w" }}"
    })

    life = reopen(seed, letters.join(""))
    fingerprint = fnv.hash_64((record(life) + findings(life)).join("\n"), earlier: fingerprint)
  }

  expect fingerprint == 9723665807917264686
}
