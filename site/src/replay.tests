import test_tabs { BrowserTab, becomes_true, css, wait }

import ./rules/vector { xy }
import ./testing/gestures { lob_aside, tap_yard }
import ./testing/pixels { yard_colors }
import ./testing/reading {
  chosen, has_portrait, is_paused, is_replaying, places, portrait, remark, saved_portrait, throws,
  untouched, wait_for_portrait, wait_for_win,
}
import ./testing/rounds { after_quick_win, lose_first_tree }
import ./testing/tabs { open_game, stand_for }

with test_tabs

fn names(tab: BrowserTab, selector: Str) -> List<Text> {
  List.filled_by(tab.count(css(selector)), at => tab.name_of(css("{selector}:nth-child({at + 1})")))
}

test "a replay plays from the start, ends in the same portrait, and returns to mine" {
  set_time_limit(2m)
  tab = after_quick_win()
  mine = saved_portrait(tab)
  tab.click("Watch")
  expect is_replaying(tab) and not has_portrait(tab) and throws(tab) == "0 throws"
  expect places(tab) == untouched
  expect names(tab, ".tools > *") == ["Pause", "Stop", "Mute", "How to play"]
  expect not tab.is_visible("See the portrait")

  expect becomes_true(1s, () => throws(tab) == "1 throw")
  expect remark(tab) == "Up goes the lunchbox, 15° right, at 88% power."
  expect places(tab) == "in the tree, in hand, in hand, in hand, in flight"
  wait_for_portrait(tab)
  expect tab.texts(css(".aim")) == ["15° right, at 88% power"]
  expect remark(tab) == "Everything is back, and both shoes are on."
  expect portrait(tab) == "Everything Recovered. Child with both shoes on. Tree no. 1, in 1 throw."
  expect saved_portrait(tab) == mine
  expect not tab.is_visible("Try again") and not tab.is_visible("Next tree")

  tab.click("Watch")
  expect is_replaying(tab) and not has_portrait(tab) and throws(tab) == "0 throws"
  wait_for_portrait(tab)
  if each(false, true) { tab.press("escape") } else { tab.click("Close") }
  expect not is_replaying(tab) and tab.is_visible("Try again") and tab.is_visible("Next tree")
  expect saved_portrait(tab) == mine
}

test "taps, drags and the game's keys do nothing to a replay" {
  set_time_limit(2m)
  tab = open_game()
  lose_first_tree(tab)
  wait_for_portrait(tab)
  mine = saved_portrait(tab)
  tab.click("Watch")
  wait(2500ms)
  before = (throws(tab), chosen(tab), remark(tab))
  lob_aside(tab)
  tap_yard(tab, xy(200.0, 10.0))
  tap_yard(tab, xy(200.0, -500.0))
  tab.click(css("#lunchbox"))
  for key in ["4", "a", "d", "up", "left"] { tab.press(key) }
  expect (throws(tab), chosen(tab), remark(tab)) == before
  wait_for_portrait(tab)
  expect saved_portrait(tab) == mine
}

test "Pause and Space hold everything still, and Stop and Escape return to my portrait" {
  set_time_limit(2m)
  by_keys = each(false, true)
  tab = after_quick_win()
  tab.click("Watch")
  wait(500ms)
  if by_keys { tab.press("space") } else { tab.click("Pause") }
  wait(100ms)
  before = (places(tab), yard_colors(tab))
  wait(5s)
  expect is_paused(tab) and (places(tab), yard_colors(tab)) == before and not has_portrait(tab)
  if by_keys { tab.press("space") } else { tab.click("Pause") }
  expect not is_paused(tab) and becomes_true(2s, () => places(tab) != before.0)
  if by_keys { tab.press("escape") } else { tab.click("Stop") }
  wait(500ms)
  expect not is_replaying(tab) and tab.is_visible("Try again")
}

test "a pause at a replay's end holds back its portrait, whose wait then begins again" {
  set_time_limit(2m)
  tab = after_quick_win()
  tab.click("Watch")
  wait_for_win(tab)
  tab.press("space")
  wait(10s)
  expect is_paused(tab) and not has_portrait(tab)
  tab.press("space")
  wait(2s)
  expect not has_portrait(tab)
  wait(1s)
  expect has_portrait(tab) and is_replaying(tab)
}

test "a minute of standing is cut, and the portrait is still the same" {
  set_time_limit(4m)
  tab = open_game()
  stand_for(tab, 62_800ms)
  lose_first_tree(tab)
  wait_for_portrait(tab)
  mine = saved_portrait(tab)
  tab.click("Watch")
  expect becomes_true(3s, () => throws(tab) == "1 throw")
  wait_for_portrait(tab)
  expect saved_portrait(tab) == mine
}
