import test_tabs { BrowserTab, becomes_true, css, wait }

import ./rules/vector { xy }
import ./testing/gestures { lob_aside, tap_yard }
import ./testing/pixels { Color, color_in_yard, is_kid_at }
import ./testing/reading {
  best, has_portrait, places, portrait, remark, throws, untouched, wait_for_portrait, wait_for_win,
}
import ./testing/rounds { after_quick_win, lose_first_tree, win_first_tree }
import ./testing/tabs { open_game }

with test_tabs

test "knocking the shoe down and gathering everything wins" {
  set_time_limit(2m)
  tab = open_game()
  win_first_tree(tab)
  wait_for_portrait(tab, within: 15s)
  expect places(tab) == "in hand, in hand, in hand, in hand, in hand"
  expect portrait(tab) == "Everything Recovered. Child with both shoes on. Tree no. 1, in 1 throw."

  // The round is over, so she keeps hold of it all.
  tab.press("escape")
  lob_aside(tab)
  expect throws(tab) == "1 throw" and remark(tab) == "Everything is back, and both shoes are on."
  tab.click("See the portrait")
  expect has_portrait(tab) and best(tab) == ["· best 1"]

  // The record belongs to that tree, and outlasts a reload.
  tab.click("Next tree")
  expect not has_portrait(tab) and throws(tab) == "0 throws" and best(tab) == []
  tab.back()
  tab.reload()
  expect best(tab) == ["· best 1"]
}

test "getting everything stuck ends in a portrait, which can be saved, and a fresh start" {
  set_time_limit(2m)
  tab = open_game()
  lawn = color_in_yard(tab, xy(400.0, -18.0))
  lose_first_tree(tab)
  expect places(tab) == "in the tree, in the tree, in the tree, in the tree, in the tree"
  expect remark(tab) == "That was the last thing. Unless something drops…" and not has_portrait(tab)

  wait_for_portrait(tab, within: 8s)
  expect portrait(tab)
    == "The Apple Tree, Fully Decorated. Shoes, ball, rake and lunchbox on wood. Tree no. 1, in 4 throws."
  expect best(tab) == []

  // It's night in the portrait, so the sky that was pale blue is dark.
  box = tab.bounding_box(css("#portrait"))
  expect tab.color_at(css("#portrait"), box.width * 0.15, box.height * 0.5).g < 100
  tab.click("Save")
  expect becomes_true(5s, () => tab.downloads().size == 1)
  expect tab.downloads()[0].name == "tree-1.png" and tab.downloads()[0].body[1..4] == "PNG".bytes

  tab.click("Try again")
  wait(200ms)
  expect places(tab) == untouched and throws(tab) == "0 throws"
  expect not has_portrait(tab) and not tab.is_visible("See the portrait")
  expect color_in_yard(tab, xy(400.0, -18.0)) == lawn
}

// The colors across her socks, if she's at `x`.
fn socks(tab: BrowserTab, x: F64) -> List<Color> {
  List.filled_by(20, index => color_in_yard(tab, xy(x - 40.0 + 4.0 * F64(index), -20.0)))
}

test "she doesn't go on running on the spot once the round is lost" {
  set_time_limit(2m)
  tab = open_game()
  lose_first_tree(tab)
  wait(1200ms)
  tap_yard(tab, xy(490.0, 10.0))
  wait_for_portrait(tab, within: 8s)
  tab.press("escape")
  expect is_kid_at(tab, 132.0)
  before = socks(tab, 132.0)
  wait(100ms)
  expect socks(tab, 132.0) == before
}

test "starting over just after a win keeps the record, and shows no portrait" {
  set_time_limit(2m)
  tab = open_game()
  win_first_tree(tab)
  wait_for_win(tab)
  tab.click("Start over")
  wait(3s)
  expect not has_portrait(tab) and not tab.is_visible("See the portrait")
  expect best(tab) == ["· best 1"]
}

test "once I've closed my portrait, it doesn't reopen after the album or a replay" {
  set_time_limit(3m)
  tab = after_quick_win()
  tab.press("escape")
  for watches in [false, true] {
    tab.click("Album")
    if watches {
      tab.click("Watch win on tree 1")
      wait_for_portrait(tab)
      tab.click("Close")
    }

    tab.click("Close the album")
    wait(5s)
    expect not has_portrait(tab) and tab.is_visible("See the portrait")
  }
}
