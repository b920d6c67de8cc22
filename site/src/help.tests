import test_tabs { css }

import ./rules/codes { quick_win_code }
import ./testing/tabs { open_game }

with test_tabs

test "the help explains the album, and lists a replay's keys while there is one" {
  tab = open_game("/#replay={quick_win_code}")
  tab.press("?")
  for words in ["The album", "Watch", "Show me", "Copy link"] {
    expect tab.texts(css(".help strong")).has(words)
  }

  expect tab.texts(css(".keys dt")) == ["Pause", "Stop"]
}

test "the help lists B" {
  tab = open_game()
  tab.press("?")
  listed = tab.texts(css(".keys dt")).find("Breeze") else panic("the key should be listed")
  expect tab.texts(css(".keys dd"))[listed] == "B"
}
