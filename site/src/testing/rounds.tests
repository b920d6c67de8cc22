// Plays rounds on the page. The throws that win or lose were found by a search, so a change to the
// physics will need new ones.
import test_tabs { BrowserTab, becomes_true, css, wait }

import ./gestures { throw }
import ./reading { remark, throws, wait_for_portrait }
import ./tabs { open_game }

// This only works at the start of the round.
pub fn win_first_tree(tab: BrowserTab) {
  tab.click(css("#lunchbox"))
  throw(tab, 15.0, 88.0)
}

// Wastes all but one of its throws on lobs that come straight back to her.
pub fn win_first_tree_in(tab: BrowserTab, count: Int) {
  for _ in 1..count {
    tab.click(css("#lunchbox"))
    throw(tab, 0.0, 10.0)
    wait(1500ms)
  }

  win_first_tree(tab)
  expect becomes_true(15s, () => remark(tab) == "Everything is back, and both shoes are on.")
  expect throws(tab) == count.with_noun("throw", "throws")
}

// This only works at the start of the round.
pub fn lose_first_tree(tab: BrowserTab) {
  for lean in [44.0, 44.0, 38.0, 23.0] {
    throw(tab, lean, 80.0)
    wait(3s)
  }
}

// Wins the first tree, goes on to the second, and leaves the right shoe in the air there.
pub fn throw_on_second_tree() -> BrowserTab {
  tab = open_game()
  win_first_tree(tab)
  wait_for_portrait(tab)
  tab.click("Next tree")
  wait(200ms)
  throw(tab, -5.0, 100.0)
  wait(300ms)
  tab
}
