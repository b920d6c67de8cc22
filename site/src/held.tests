// One press of a key does one thing, however long it's held. space.tests has more about Space.
import test_tabs { BrowserTab, wait }

import ./looking {
  has_album, is_replaying, open_game, places, right_shoe_thrown, throw_on_second_tree, throws,
  wait_for_portrait, win_first_tree,
}

with test_tabs

fn hold(tab: BrowserTab, key: Str, repeats: Int = 5) {
  tab.key_down(key)
  for _ in 0..repeats { tab.key_repeat(key) }
  tab.key_up(key)
}

test "a held Escape ends a replay, and leaves the album open and my round paused" {
  set_time_limit(2m)
  tab = throw_on_second_tree()
  tab.click("Album")
  tab.click("Watch win on tree 1")
  hold(tab, "escape")
  wait(4s)
  expect not is_replaying(tab) and has_album(tab) and places(tab) == right_shoe_thrown
  tab.press("escape")
  expect not has_album(tab) and throws(tab) == "1 throw"
}

test "a held Escape ends a replay or its portrait, and leaves my own portrait open" {
  set_time_limit(3m)
  tab = open_game()
  win_first_tree(tab)
  wait_for_portrait(tab)
  for waits_for_its_end in [false, true] {
    tab.click("Watch")
    if waits_for_its_end { wait_for_portrait(tab) }
    hold(tab, "escape")
    expect not is_replaying(tab) and tab.is_visible("Try again")
  }
}

test "a held Escape closes the help or the album, and leaves my aim" {
  tab = open_game()
  tab.press("up")
  tab.click(each("How to play", "Album"))
  hold(tab, "escape")
  tab.press("space")
  expect throws(tab) == "1 throw"
}
