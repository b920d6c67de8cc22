// Every key but Space, which is in space.tests.
import test_tabs { css, wait }

import ./rules/codes { loss_code }
import ./testing/gestures { hold, hold_while, press_times, pull }
import ./testing/pixels { is_kid_at }
import ./testing/reading {
  chosen, has_album, has_dialog, has_help, is_muted, is_playing, is_replaying, places, remark,
  right_shoe_thrown, says_still_air, throws, wait_for_portrait,
}
import ./testing/rounds { after_quick_win, throw_on_second_tree }
import ./testing/tabs { open_game }

with test_tabs

// What each key does.

test "the arrows aim, even while they're held, and Space throws" {
  tab = open_game()
  tab.press("3")
  hold(tab, "left", repeats: 11)
  tab.press("down")
  expect remark(tab) == "Aiming 4° left, at 68% power. Space throws." and chosen(tab) == ["Ball"]
  tab.press("space")
  expect places(tab) == "in the tree, in hand, in flight, in hand, in hand"
}

test "the keys keep their aim from tree to tree, within its limits, until a reload" {
  set_time_limit(3m)
  tab = open_game("/?tree=999")
  for key in ["up", "left"] { tab.press(key) }
  tab.click("Skip to the next tree")
  tab.press("up")
  expect is_playing(tab, 1, 0) and remark(tab) == "Aiming 18° right, at 74% power. Space throws."
  press_times(tab, "left", 9)
  expect remark(tab) == "Aiming straight up, at 74% power. Space throws."
  for key in ["left", "down"] { press_times(tab, key, 50) }
  expect remark(tab) == "Aiming 80° left, at 10% power. Space throws."
  for key in ["right", "up"] { press_times(tab, key, 90) }
  expect remark(tab) == "Aiming 80° right, at 100% power. Space throws."
  tab.reload()
  tab.press("space")
  expect remark(tab) == "Aiming 20° right, at 70% power. Space throws."
}

test "Escape calls off a drag" {
  tab = open_game()
  pull(tab, -40.0, 120.0)
  tab.press("escape")
  tab.pointer_up()
  expect throws(tab) == "0 throws"
}

test "D and A walk, and the shoe in the tree can't be picked" {
  tab = open_game()
  for key in ["d", "d", "d", "a", "1"] {
    tab.press(key)
    wait(300ms)
  }

  expect is_kid_at(tab, -230.0) and chosen(tab) == ["Right shoe"]
}

test "after a click, Enter still presses that button, and Tab goes on from it" {
  tab = open_game()
  tab.click("Mute")
  tab.press("enter")
  expect not is_muted(tab)
  tab.press("tab")
  expect tab.is_focused("How to play")
}

test "keys don't reach the game through the help" {
  tab = open_game()
  tab.press("?")
  expect tab.is_visible("Aim left")
  tab.press("4")
  tab.click("Back to the tree")
  expect not tab.is_visible("Aim left") and chosen(tab) == ["Right shoe"]
}

// What a held key does.

test "a held D walks her all the way to the house" {
  tab = open_game()
  hold_while(tab, "d", () => wait(100ms), repeats: 20)
  expect is_kid_at(tab, 500.0)
}

test "a held ? opens one help" {
  tab = open_game()
  hold(tab, "?")
  expect has_help(tab) and tab.count(css("dialog")) == 1
  tab.press("escape")
  expect not has_dialog(tab)
}

test "a held B switches once and leaves the aim" {
  tab = open_game()
  tab.press("up")
  hold_while(tab, "b", () => { expect says_still_air(tab) }, repeats: 3)
  tab.press("space")
  expect says_still_air(tab) and throws(tab) == "1 throw"
}

test "a held Escape ends a replay, and leaves the album open and my round paused" {
  set_time_limit(2m)
  tab = throw_on_second_tree()
  tab.click("Album")
  tab.click("Watch win on tree 1")
  hold(tab, "escape")
  wait(4s)
  expect not is_replaying(tab) and has_album(tab) and places(tab) == right_shoe_thrown
  tab.press("escape")
  expect not has_album(tab) and throws(tab) == "1 throw"
}

test "a held Escape ends a replay or its portrait, and leaves my own portrait open" {
  set_time_limit(3m)
  tab = after_quick_win()
  for waits_for_its_end in [false, true] {
    tab.click("Watch")
    if waits_for_its_end { wait_for_portrait(tab) }
    hold(tab, "escape")
    expect not is_replaying(tab) and tab.is_visible("Try again")
  }
}

test "a held Escape closes the help or the album, and leaves my aim" {
  tab = open_game()
  tab.press("up")
  tab.click(each("How to play", "Album"))
  hold(tab, "escape")
  tab.press("space")
  expect throws(tab) == "1 throw"
}

pub type Scene = yard | on_arrow | on_mute | help | album | on_watch | replay | help_over_replay

// What shows after a press, and after a Space that follows it, which tells whether the aim is
// there.
fn screens_after(scene: Scene, key: Str, repeats: Int) -> (Text, Text) {
  tab = open_game("/?tree=2")
  tab.store(:local, "album/1/loss", loss_code)
  tab.press("up")
  if scene is :album | :on_watch | :replay | :help_over_replay { tab.click("Album") }
  if scene is :replay | :help_over_replay { tab.click("Watch loss on tree 1") }
  match scene {
    :on_arrow => tab.focus("Skip to the next tree")
    :on_mute => tab.focus("Mute")
    :on_watch => tab.focus("Watch loss on tree 1")
    :help | :help_over_replay => tab.press("?")
    :yard | :album | :replay => {}
  }

  hold(tab, key, repeats: repeats)
  after_key = tab.screen()
  tab.press("space")
  after_space = tab.screen()
  for stored in tab.stored_keys(:local) { tab.store(:local, stored, none) }
  tab.close()
  (after_key, after_space)
}

pub fn expect_held_as_pressed(scene: Scene, key: Str) {
  expect screens_after(scene, key, 3) == screens_after(scene, key, 0)
}

// With Space, these are the keys that can press a button or close something.
test "wherever Escape or Enter is held, it does just what a short press does" {
  set_time_limit(8m)
  expect_held_as_pressed(each(Scene.all), each("escape", "enter"))
}
