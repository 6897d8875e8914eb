import ../rules/doubt { Finding, doubts_per_life }
import ../rules/scene { Episode }
import ../rules/voices { Phrase, Voice }
import ./answers

test "every episode is told once, in order of its day" {
  expect scenes.map(it => it.episode) == Episode.all.map(it => it)
  for i in 1..scenes.size { expect scenes[i - 1].day < scenes[i].day }
}

test "an echo is of a day that has already been lived" {
  for today in scenes {
    for echo in today.echoes { expect Int(echo.of) < Int(today.episode) }
  }
}

test "after the third day, either voice may be behind either deed" {
  for today in scenes[3..] {
    expect today.quarrels.map(it => it.author(:dare)) == [:blood, :reed]
  }
}

fn words_in(text: Str) -> List<Text> {
  text.lower_ascii().replace(",", "").replace(".", "").words().list().map(word => word)
}

// An echo is written with an earlier day in mind, but it's read straight after today's telling.
test "an echo opens with he or she only if the telling has someone for it to mean" {
  female: List<Text> = ["she", "her", "mother", "pip"]
  male: List<Text> = ["he", "him", "his", "father", "crow"]
  for today in scenes {
    for echo in today.echoes {
      opening = words_in(echo.text)[0]
      told = words_in(today.telling)
      if opening is "she" | "her" { expect told.any(word => female.has(word)) }
      if opening is "he" | "his" { expect told.any(word => male.has(word)) }
    }
  }
}

test "no two answers to a doubt read alike, and none has a phrase that could be borrowed" {
  var lines = Set<Text>()
  for voice in Voice.all {
    for finding in Finding.all {
      for earlier in 0..doubts_per_life {
        lines.add(answers.line(voice, finding, earlier).lower_ascii())
      }
    }
  }

  expect lines.size == 12
  for line in lines {
    expect not Phrase.all.any(phrase => line.contains(phrase.text.lower_ascii()))
  }
}
