import ../rules/scene { Episode }

test "every episode is told once, in order of its day" {
  expect scenes.map(it => it.episode) == Episode.all.map(it => it)
  for i in 1..scenes.size { expect scenes[i - 1].day < scenes[i].day }
}

test "an echo is of a day that has already been lived" {
  for today in scenes {
    for echo in today.echoes { expect Int(echo.of) < Int(today.episode) }
  }
}

test "after the third day, either voice may be behind either deed" {
  for today in scenes[3..] {
    expect today.quarrels.map(it => it.author(:dare)) == [:blood, :reed]
  }
}
