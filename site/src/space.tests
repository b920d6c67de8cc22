// Whether Space is the game's, or presses a button.
import test_tabs { BrowserTab, becomes_true, css, wait }

import ./looking { chosen, has_portrait, lose_first_tree, open_game, places, remark, throws }

with test_tabs

const right_shoe_thrown = "in the tree, in flight, in hand, in hand, in hand"

fn is_muted(tab: BrowserTab) -> Bool { tab.attribute("Mute", "aria-pressed") == "true" }
fn has_help(tab: BrowserTab) -> Bool { tab.is_visible("Back to the tree") }

fn lose_and_wait_for_portrait(tab: BrowserTab) {
  lose_first_tree(tab)
  expect becomes_true(8s, () => has_portrait(tab))
}

test "Space throws what was picked by a click" {
  tab = open_game()
  tab.press("up")
  tab.click(css("#ball"))
  tab.press("space")
  expect places(tab) == "in the tree, in hand, in flight, in hand, in hand"
  expect throws(tab) == "1 throw"
}

test "after a click, Space shows the aim before it throws" {
  tab = open_game()
  tab.click(css("#lunchbox"))
  tab.press("space")
  expect throws(tab) == "0 throws"
  expect remark(tab) == "Aiming 20° right, at 70% power. Space throws."
  tab.press("space")
  expect places(tab) == "in the tree, in hand, in hand, in hand, in flight"
  expect throws(tab) == "1 throw"
}

test "Space throws after a click on a thing that can't be picked" {
  tab = open_game()
  tab.press("up")
  tab.point_at(css("#left_shoe"), 20.0, 20.0)
  tab.pointer_down()
  tab.pointer_up()
  tab.press("space")
  expect places(tab) == right_shoe_thrown and throws(tab) == "1 throw"
}

test "Space throws after a click on Mute, and the sound stays off" {
  tab = open_game()
  tab.press("up")
  tab.click("Mute")
  tab.press("space")
  expect throws(tab) == "1 throw" and is_muted(tab)
}

test "Space throws in the new round after a click on Start over" {
  tab = open_game()
  tab.press("up")
  tab.press("space")
  wait(4s)
  tab.click("Start over")
  tab.press("space")
  expect places(tab) == right_shoe_thrown and throws(tab) == "1 throw"
}

test "Space throws once the help that a click opened has closed, and not before" {
  tab = open_game()
  tab.press("up")
  tab.click("How to play")
  tab.press("space")
  expect has_help(tab) and throws(tab) == "0 throws"
  if each(false, true) { tab.press("escape") } else { tab.click("Back to the tree") }
  tab.press("space")
  expect not has_help(tab) and throws(tab) == "1 throw"
}

test "Space presses a button that Tab has reached since a click" {
  tab = open_game()
  tab.press("up")
  tab.click(css("#ball"))
  tab.press("tab")
  tab.press("space")
  expect chosen(tab) == ["Rake"] and tab.is_focused(css("#rake")) and throws(tab) == "0 throws"
}

test "Space presses Try again in the portrait, but doesn't reopen one that a click opened" {
  set_time_limit(2m)
  tab = open_game()
  lose_and_wait_for_portrait(tab)
  tab.press("space")
  expect not has_portrait(tab) and throws(tab) == "0 throws"

  lose_and_wait_for_portrait(tab)
  tab.press("escape")
  tab.click("See the portrait")
  expect has_portrait(tab)
  tab.press("escape")
  tab.press("space")
  expect not has_portrait(tab) and throws(tab) == "4 throws"
}
