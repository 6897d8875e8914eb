// Ways for the tests to get about in the story.
import json
import random
import test_tabs { BrowserTab, TabStorageArea, css, open_tab }
import ./rules/bookmark { Bookmark }
import ./rules/doubt { Doubt }
import ./rules/life { Life }
import ./rules/scene { Stance }
import ./rules/voices { Voice }

pub type Move = choose(Stance) | doubt(Stance)

// Each small letter is a day on which the reader dared or waited. A capital is a doubt, so "Dw"
// doubts the dare and then waits.
pub fn moves(letters: Str) -> List<Move> {
  letters.bytes.map(letter => match letter {
    'd' => Move.choose(:dare)
    'w' => :choose(:wait)
    'D' => :doubt(:dare)
    'W' => :doubt(:wait)
    else => panic("a move is one of d, w, D and W")
  })
}

pub fn bookmark_after(letters: Str) -> Bookmark {
  var mark = Bookmark { seed: 1 }
  for move in moves(letters) {
    match move {
      :choose(stance) => mark.picks.push(stance)
      :doubt(stance) => mark.doubts.push(Doubt { day: mark.picks.size, stance })
    }
  }

  mark
}

pub fn life_after(letters: Str) -> Life { bookmark_after(letters).life() }

// The life of a reader who picks at random, and asks about a suggestion on one day in three.
pub fn doubters_life(seed: u32) -> Life {
  var dice = random.new(seed), mark = Bookmark { seed }
  while mark.stage() is :choosing(_, _) {
    if dice.below(3) == 0 { mark.follow(:doubt(Stance.all[dice.below(2)])) }
    mark.follow(:choose(Stance.all[dice.below(2)]))
    mark.follow(:go_on)
  }

  mark.life()
}

// The bookmark after those moves, as the browser would hold it. A reader who's lingering is at the
// last outcome, and one who has guessed is at the ending.
pub fn saved(letters: Str, is_lingering: Bool = false, guess: Voice? = none) -> Text {
  json.encode(Bookmark { ..bookmark_after(letters), is_lingering, guess })
}

pub fn open_after(letters: Str, is_lingering: Bool = false, guess: Voice? = none) -> BrowserTab {
  open_saved(saved(letters, is_lingering: is_lingering, guess: guess))
}

pub fn open_saved(bookmark: Str, area: TabStorageArea = :unsent) -> BrowserTab {
  tab = open_tab("/")
  tab.store(area, "bookmark", bookmark)
  tab.reload()
  tab
}

pub fn play(tab: BrowserTab, letters: Str) {
  for move in moves(letters) {
    match move {
      :choose(stance) => {
        tab.click(css("#choose-{stance.name}"))
        tab.click("Go on")
      }
      :doubt(stance) => tab.click(css("#doubt-{stance.name}"))
    }
  }
}

pub fn heading(tab: BrowserTab) -> Text { tab.texts(css("h1")).join("|") }

// How many things in this part of the page name or tint a voice, or mark what it borrowed.
pub fn clues(tab: BrowserTab, within: Str = "main") -> Int {
  tab.count(css("{within} :is(.name, .tinted, .voice-blood, .voice-reed, mark)"))
}

// Opens "Words you took", reads some part of it, and closes it.
pub fn read_list(tab: BrowserTab, selector: Str) -> List<Text> {
  tab.click("Words you took")
  rows = tab.texts(css("dialog {selector}"))
  tab.click("Close")
  rows
}

// With seed 1, the voice that urges the dare on each day is B B R B B R R B R R B R B. So this
// reader follows Reed five times, Blood six times, and then Reed and Blood.
pub const turncoat = "wwdwwwwdwwddd"
