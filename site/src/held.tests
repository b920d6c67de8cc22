// One press of a key does one thing, however long it's held. space.tests has more about Space.
import test_tabs { wait }

import ./rules/codes { loss_code }
import ./testing/gestures { hold }
import ./testing/reading {
  has_album, is_replaying, places, right_shoe_thrown, throws, wait_for_portrait,
}
import ./testing/rounds { after_quick_win, throw_on_second_tree }
import ./testing/tabs { open_game }

with test_tabs

test "a held Escape ends a replay, and leaves the album open and my round paused" {
  set_time_limit(2m)
  tab = throw_on_second_tree()
  tab.click("Album")
  tab.click("Watch win on tree 1")
  hold(tab, "escape")
  wait(4s)
  expect not is_replaying(tab) and has_album(tab) and places(tab) == right_shoe_thrown
  tab.press("escape")
  expect not has_album(tab) and throws(tab) == "1 throw"
}

test "a held Escape ends a replay or its portrait, and leaves my own portrait open" {
  set_time_limit(3m)
  tab = after_quick_win()
  for waits_for_its_end in [false, true] {
    tab.click("Watch")
    if waits_for_its_end { wait_for_portrait(tab) }
    hold(tab, "escape")
    expect not is_replaying(tab) and tab.is_visible("Try again")
  }
}

test "a held Escape closes the help or the album, and leaves my aim" {
  tab = open_game()
  tab.press("up")
  tab.click(each("How to play", "Album"))
  hold(tab, "escape")
  tab.press("space")
  expect throws(tab) == "1 throw"
}

type Scene = yard | on_arrow | on_mute | help | album | on_watch | replay | help_over_replay

// What shows after a press, and after a Space that follows it, which tells whether the aim is
// there.
fn screens_after(scene: Scene, key: Str, repeats: Int) -> (Text, Text) {
  tab = open_game("/?tree=2")
  tab.store(:local, "album/1/loss", loss_code)
  tab.press("up")
  if scene is :album | :on_watch | :replay | :help_over_replay { tab.click("Album") }
  if scene is :replay | :help_over_replay { tab.click("Watch loss on tree 1") }
  match scene {
    :on_arrow => tab.focus("Skip to the next tree")
    :on_mute => tab.focus("Mute")
    :on_watch => tab.focus("Watch loss on tree 1")
    :help | :help_over_replay => tab.press("?")
    :yard | :album | :replay => {}
  }

  hold(tab, key, repeats: repeats)
  after_key = tab.screen()
  tab.press("space")
  after_space = tab.screen()
  for stored in tab.stored_keys(:local) { tab.store(:local, stored, none) }
  tab.close()
  (after_key, after_space)
}

// These are the keys that can press a button, or close something.
test "wherever a key is held, it does just what a short press does" {
  set_time_limit(8m)
  (scene, key) = (each(Scene.all), each("escape", "enter", "space"))
  expect screens_after(scene, key, 3) == screens_after(scene, key, 0)
}
