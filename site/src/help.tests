import test_tabs { css, wait }

import ./rules/codes { quick_win_code }
import ./testing/gestures { throw }
import ./testing/reading {
  has_album, has_help, is_on, is_playing, is_replaying, places, right_shoe_thrown,
  wait_for_portrait,
}
import ./testing/rounds { lose_first_tree }
import ./testing/tabs { open_game }

with test_tabs

test "the help explains the album, and lists a replay's keys while there is one" {
  tab = open_game("/#replay={quick_win_code}")
  tab.press("?")
  for words in ["The album", "Watch", "Show me", "Copy link"] {
    expect tab.texts(css(".help strong")).has(words)
  }

  expect tab.texts(css(".keys dt")) == ["Pause", "Stop"]
}

test "the help lists B" {
  tab = open_game()
  tab.press("?")
  listed = tab.texts(css(".keys dt")).find("Breeze") else panic("the key should be listed")
  expect tab.texts(css(".keys dd"))[listed] == "B"
}

test "the help pauses neither my round nor a replay, and stays open when Back ends that" {
  set_time_limit(4m)
  tab = open_game()
  lose_first_tree(tab)
  wait_for_portrait(tab)
  tab.click("Next tree")
  wait(200ms)
  throw(tab, -5.0, 100.0)
  tab.click("How to play")
  expect places(tab) == right_shoe_thrown
  wait(6s)
  expect has_help(tab) and places(tab) == "in the tree, on the ground, in hand, in hand, in hand"

  tab.press("escape")
  tab.click("Album")
  tab.click("Watch loss on tree 1")
  wait(1s)
  tab.click("How to play")
  expect is_on(tab, 1, 1)
  wait(4s)
  expect has_help(tab) and is_on(tab, 1, 2)

  // Escape closes whichever is on top.
  tab.back()
  expect not is_replaying(tab) and has_album(tab) and tab.count(css("dialog")) == 2
  tab.press("escape")
  expect not has_album(tab) and has_help(tab)
  tab.press("escape")
  expect is_playing(tab, 2, 1)
}
