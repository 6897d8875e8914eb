// Ways for the tests to get about in the story.
import json
import random
import test_tabs { BrowserTab, css, open_tab }
import ./rules/bookmark { Bookmark }
import ./rules/doubt { Doubt }
import ./rules/life { Life }
import ./rules/scene { Stance }

// Each letter is a day on which the reader dared or waited.
pub fn stances(letters: Str) -> List<Stance> {
  letters.bytes.map(letter => if letter == 'd' { Stance.dare } else { :wait })
}

// The bookmark after those days. A capital is a doubt, so "Dw" doubts the dare and then waits.
pub fn bookmark_after(letters: Str, seed: u32 = 1) -> Bookmark {
  var mark = Bookmark { seed }
  for letter in letters.bytes {
    stance = if letter is 'd' | 'D' { Stance.dare } else { :wait }
    if letter is 'D' | 'W' {
      mark.doubts.push(Doubt { day: mark.picks.size, stance })
    } else {
      mark.picks.push(stance)
    }
  }

  mark
}

pub fn life_after(letters: Str) -> Life { bookmark_after(letters).life() }

// The life of a reader who picks at random, and asks about a suggestion on one day in three.
pub fn doubters_life(seed: u32) -> Life {
  var dice = random.new(seed), mark = Bookmark { seed }
  while mark.stage() is :choosing(_, _) {
    if dice.below(3) == 0 { mark.follow(:doubt(Stance.all[dice.below(2)])) }
    mark.follow(:choose(Stance.all[dice.below(2)]))
    mark.follow(:go_on)
  }

  mark.life()
}

// The bookmark after those days, as the browser would hold it.
pub fn saved(letters: Str, seed: u32 = 1) -> Text {
  json.encode(bookmark_after(letters, seed: seed))
}

pub fn open_after(letters: Str, seed: u32 = 1) -> BrowserTab {
  tab = open_tab("/")
  tab.store(:unsent, "bookmark", saved(letters, seed: seed))
  tab.reload()
  tab
}

pub fn play(tab: BrowserTab, letters: Str) {
  for letter in letters.bytes {
    stance = if letter is 'd' | 'D' { Stance.dare } else { :wait }
    if letter is 'D' | 'W' {
      tab.click(css("#doubt-{stance.name}"))
    } else {
      tab.click(css("#choose-{stance.name}"))
      tab.click("Go on")
    }
  }
}

pub fn heading(tab: BrowserTab) -> Text { tab.texts(css("h1")).join("|") }

// Opens "Words you took", reads some part of it, and closes it.
pub fn read_list(tab: BrowserTab, selector: Str) -> List<Text> {
  tab.click("Words you took")
  rows = tab.texts(css("dialog {selector}"))
  tab.click("Close")
  rows
}

// With seed 1, the voice that urges the dare on each day is B B R B B R R B R R B R B. So this
// reader follows Reed five times, Blood six times, and then Reed and Blood.
pub const turncoat = "wwdwwwwdwwddd"
