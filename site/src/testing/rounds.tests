// Plays rounds on the page. The throws that win or lose were found by a search, and only work at
// the start of a round. A change to the physics will need new ones.
import test_tabs { BrowserTab, css, wait }

import ../rules/aim { Aim }
import ../rules/body { Body }
import ../rules/players { run_for, throw_and_watch }
import ../rules/round { Round }
import ../rules/things { Thing }
import ./gestures { lob_aside, throw }
import ./reading { throws, wait_for_portrait, wait_for_win }
import ./tabs { open_game }

pub fn win_first_tree(tab: BrowserTab) {
  tab.click(css("#lunchbox"))
  throw(tab, 15.0, 88.0)
}

// Wins the first tree, and waits for its portrait.
pub fn after_quick_win() -> BrowserTab {
  tab = open_game()
  win_first_tree(tab)
  wait_for_portrait(tab)
  tab
}

// Wastes all but one of its throws on lobs that come straight back to her.
pub fn win_first_tree_in(tab: BrowserTab, count: Int) {
  for _ in 1..count {
    tab.click(css("#lunchbox"))
    throw(tab, 0.0, 10.0)
    wait(1500ms)
  }

  win_first_tree(tab)
  wait_for_win(tab)
  expect throws(tab) == count.with_noun("throw", "throws")
}

pub fn lose_first_tree(tab: BrowserTab) {
  for lean in [44.0, 44.0, 38.0, 23.0] {
    throw(tab, lean, 80.0)
    wait(3s)
  }
}

pub fn lose_sixth_tree(tab: BrowserTab) {
  for lean in [38.0, 34.0, 30.0, 26.0] {
    throw(tab, lean, 87.0)
    wait(3s)
  }
}

// Wins the first tree, goes on to the second, and leaves the right shoe in the air there.
pub fn throw_on_second_tree() -> BrowserTab {
  tab = after_quick_win()
  tab.click("Next tree")
  wait(200ms)
  throw(tab, -5.0, 100.0)
  wait(300ms)
  tab
}

// Lobs a thing toward the left house, and returns it as it lies there.
pub fn drop_aside(tab: BrowserTab, thing: Thing) -> Body {
  tab.click(css("#{thing.name}"))
  lob_aside(tab)
  wait(4s)

  var round = Round(1)
  round.choose(thing)
  _ = throw_and_watch(Aim { lean: -17, power: 10 }, edit round)
  _ = run_for(2, edit round)
  copy round.item(thing).body
}
