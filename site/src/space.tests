// Every test of Space: who gets it, and what it does when it's held. keys.tests has the other keys.
import test_tabs { BrowserTab, css, wait }

import ./commentary { opening }
import ./keys { Scene, expect_held_as_pressed }
import ./testing/gestures { hold, hold_while, throw }
import ./testing/reading {
  breeze_box, chosen, cleared, has_album, has_dialog, has_help, has_portrait, is_muted, is_paused,
  is_replaying, places, remark, right_shoe_thrown, says_still_air, throws, wait_for_portrait,
}
import ./testing/rounds { after_quick_win, lose_first_tree }
import ./testing/tabs { open_game }

with test_tabs

// What Space does in the game.

test "the first Space only shows the aim, and holding Space throws just once" {
  tab = open_game()
  tab.press("space")
  expect throws(tab) == "0 throws"
    and remark(tab) == "Aiming 20° right, at 70% power. Space throws."
  hold(tab, "space", repeats: 4)
  expect throws(tab) == "1 throw"
}

test "Space throws on the next tree, after the arrow that led there" {
  tab = open_game()
  tab.press("up")
  tab.press_in("Skip to the next tree", "enter")
  tab.press("space")
  expect tab.address() == "/?tree=2" and throws(tab) == "1 throw"
}

test "Space throws after the control that had the focus has gone" {
  set_time_limit(2m)
  tab = open_game("/?tree=2")
  tab.press_in("Previous tree", "enter")
  if each(false, true) {
    lose_first_tree(tab)
    wait_for_portrait(tab, within: 8s)
    tab.press("escape")
    tab.press_in("See the portrait", "space")
    tab.press_in("Try again", "space")
  }

  tab.press("space")
  tab.press("space")
  expect throws(tab) == "1 throw"
}

test "one press of Space in a replay pauses or presses a button, and never both" {
  set_time_limit(2m)
  tab = after_quick_win()
  tab.press_in("Watch", "space")
  expect is_replaying(tab) and not is_paused(tab)

  // However long it's held.
  hold(tab, "space", repeats: 3)
  expect is_paused(tab)

  // After a click, it's the replay's.
  tab.click("Mute")
  tab.press("space")
  expect not is_paused(tab) and is_muted(tab)
  tab.click("Pause")
  tab.press("space")
  expect not is_paused(tab)

  // On a button that the keys have reached, it's that button's.
  tab.press_in("Pause", "space")
  expect is_paused(tab)
  tab.press("tab")
  tab.press("tab")
  tab.press("space")
  expect is_paused(tab) and not is_muted(tab)

  // The help keeps its keys.
  tab.press("?")
  tab.press("space")
  expect is_paused(tab) and has_help(tab)
  tab.press("escape")
  expect is_replaying(tab)
  tab.press_in("Stop", "space")
  expect not is_replaying(tab) and tab.is_visible("Try again")
}

// After a pointer has come to a button, Space is still the game's.

// Every button outside a dialog, during a round. The first test that uses this sees that none is
// missing.
const buttons: List<Text> = [
  "[title='Start over']",
  "[title='Album']",
  "[title='Mute']",
  "[title='How to play']",
  "#left_shoe",
  "#right_shoe",
  "#ball",
  "#rake",
  "#lunchbox",
]

// The last two don't press the button, but they do give it the focus.
type Pointing = click | tap | right_click | slide_off

// Unlike `tab.click`, this also presses a thing that can't be picked.
fn point(tab: BrowserTab, button: Str, way: Pointing) {
  match way {
    :click | :slide_off => {
      tab.point_at(css(button), 20.0, 20.0)
      tab.pointer_down()
      if way == :slide_off { tab.point_at(css("#yard"), 600.0, 300.0) }
      tab.pointer_up()
    }
    :tap => {
      tab.finger_down(css(button), 20.0, 20.0)
      tab.finger_up()
    }
    :right_click => tab.right_click(css(button))
  }
}

test "Space throws what was picked by a click" {
  tab = open_game()
  tab.press("up")
  tab.click(css("#ball"))
  tab.press("space")
  expect places(tab) == "in the tree, in hand, in flight, in hand, in hand"
  expect throws(tab) == "1 throw"
}

test "after a click, Space shows the aim before it throws" {
  tab = open_game()
  tab.click(css("#lunchbox"))
  tab.press("space")
  expect throws(tab) == "0 throws"
  expect remark(tab) == "Aiming 20° right, at 70% power. Space throws."
  tab.press("space")
  expect places(tab) == "in the tree, in hand, in hand, in hand, in flight"
  expect throws(tab) == "1 throw"
}

test "Space throws after a click on a thing that can't be picked" {
  tab = open_game()
  tab.press("up")
  point(tab, "#left_shoe", :click)
  tab.press("space")
  expect places(tab) == right_shoe_thrown and throws(tab) == "1 throw"
}

test "Space throws after a click on Mute, and the sound stays off" {
  tab = open_game()
  tab.press("up")
  tab.click("Mute")
  tab.press("space")
  expect throws(tab) == "1 throw" and is_muted(tab)
}

test "Space throws in the new round after a click on Start over" {
  tab = open_game()
  tab.press("up")
  tab.press("space")
  wait(4s)
  tab.click("Start over")
  tab.press("space")
  expect places(tab) == right_shoe_thrown and throws(tab) == "1 throw"
}

test "however a pointer comes to any button, the next Space throws and does nothing else" {
  set_time_limit(3m)
  way = each(Pointing.all)
  tab = open_game()
  expect tab.count(css("button")) == buttons.size
  for button in buttons {
    tab.press_in("Start over", "enter")
    tab.press("up")
    point(tab, button, way)
    if has_help(tab) or has_album(tab) { tab.press("escape") }
    was_muted = is_muted(tab)
    tab.press("space")
    expect throws(tab) == "1 throw" and is_muted(tab) == was_muted and not has_help(tab)
    expect not has_album(tab)
  }
}

test "Space doesn't press a clicked button even with another key down" {
  tab = open_game()
  tab.click("Mute")
  for keys in ["shift+space", "ctrl+space", "alt+space"] {
    tab.press(keys)
    expect is_muted(tab)
  }
}

// On a button that the keys have reached, Space is the button's.

test "Space presses a button that has the focus, but not once the keys have aimed" {
  tab = open_game()
  tab.click("Start over")
  tab.press("up")
  tab.press("space")
  expect throws(tab) == "1 throw"
  tab.press_in("Start over", "space")
  expect throws(tab) == "0 throws"
}

test "wherever Tab leaves the focus, Space presses a button or else throws" {
  set_time_limit(2m)
  tab = open_game("/?tree=2")

  // There are two arrows, four tools and five things.
  for stop in 1..=11 {
    tab.reload()
    tab.press("up")
    tab.focus("Previous tree")
    for _ in 1..stop { tab.press("tab") }
    is_on_button = tab.count(css("button:focus")) == 1
    expect is_on_button == (stop > 2)
    tab.press("space")
    expect throws(tab) == if is_on_button { "0 throws" } else { "1 throw" }
  }
}

test "Space presses a button that Tab has reached since a click" {
  tab = open_game()
  tab.press("up")
  tab.click(css("#ball"))
  tab.press("tab")
  tab.press("space")
  expect chosen(tab) == ["Rake"] and tab.is_focused(css("#rake")) and throws(tab) == "0 throws"
}

test "Space and Enter press each button that Tab reaches, even the one that was clicked last" {
  set_time_limit(3m)
  key = each("space", "enter")
  tab = open_game()
  for button in buttons {
    tab.press_in("Start over", "enter")
    tab.press("up")
    if button == "#right_shoe" { tab.press("3") }

    // A right click presses nothing, so whatever follows is the key's doing.
    point(tab, button, :right_click)
    tab.press("shift+tab")
    tab.press("tab")
    was_muted = is_muted(tab)
    tab.press(key)
    expect throws(tab) == "0 throws"
    expect (remark(tab) == opening) == (button == "[title='Start over']")
    expect (is_muted(tab) != was_muted) == (button == "[title='Mute']")
    expect has_help(tab) == (button == "[title='How to play']")
    expect has_album(tab) == (button == "[title='Album']")
    if has_help(tab) or has_album(tab) { tab.press("escape") }
    if button is "#right_shoe" | "#ball" | "#rake" | "#lunchbox" {
      expect tab.attribute(css(button), "aria-pressed") == "true"
    }

    expect tab.is_focused(css(button))
  }
}

// Space in a dialog, and once it has closed.

test "Space throws once the help that a click opened has closed, and not before" {
  tab = open_game()
  tab.press("up")
  tab.click("How to play")
  tab.press("space")
  expect has_help(tab) and throws(tab) == "0 throws"
  if each(false, true) { tab.press("escape") } else { tab.click("Back to the tree") }
  tab.press("space")
  expect not has_help(tab) and throws(tab) == "1 throw"
}

test "Space presses Try again in the portrait, but doesn't reopen one that a click opened" {
  set_time_limit(2m)
  tab = open_game()
  lose_first_tree(tab)
  wait_for_portrait(tab, within: 8s)
  tab.press("space")
  expect not has_portrait(tab) and throws(tab) == "0 throws"

  lose_first_tree(tab)
  wait_for_portrait(tab, within: 8s)
  tab.press("escape")
  tab.click("See the portrait")
  expect has_portrait(tab)
  tab.press("escape")
  tab.press("space")
  expect not has_portrait(tab) and throws(tab) == "4 throws"
}

fn click_outside_dialog(tab: BrowserTab) {
  tab.point_at(css("dialog"), -50.0, 50.0)
  tab.pointer_down()
  tab.pointer_up()
}

type Closing = escape | click_outside | click_inside | enter | space

test "however the help is closed, Space opens it again only if the keys opened it" {
  set_time_limit(3m)
  was_clicked = each(false, true)
  tab = open_game()
  for closing in Closing.all {
    tab.press_in("Start over", "enter")
    tab.press("up")
    if was_clicked { tab.click("How to play") } else { tab.press_in("How to play", "enter") }

    // Tab goes to the help's checkbox and its button, and then off the end of it.
    for _ in 0..3 { tab.press("tab") }
    tab.press("space")
    expect has_help(tab) and throws(tab) == "0 throws"
    match closing {
      :escape => tab.press("escape")
      :click_outside => click_outside_dialog(tab)
      :click_inside => tab.click("Back to the tree")
      :enter | :space => tab.press_in("Back to the tree", closing.name)
    }

    expect not has_help(tab) and throws(tab) == "0 throws"
    tab.press("space")
    expect has_help(tab) == not was_clicked
    expect throws(tab) == if was_clicked { "1 throw" } else { "0 throws" }
    if has_help(tab) { tab.press("escape") }
  }
}

test "however the portrait is closed, Space doesn't press what was clicked before it" {
  set_time_limit(2m)
  tab = open_game()
  lose_first_tree(tab)
  tab.click("Mute")
  wait_for_portrait(tab, within: 8s)
  tab.press("escape")
  tab.press("space")
  expect is_muted(tab)

  tab.click("See the portrait")
  click_outside_dialog(tab)
  tab.press("space")
  expect not has_portrait(tab)

  // Tab goes on from the yard, where that Space left the focus.
  tab.press("tab")
  tab.press("space")
  expect has_portrait(tab)
  tab.press("escape")

  tab.click("See the portrait")
  tab.click("Try again")
  tab.press("space")
  expect places(tab) == right_shoe_thrown and throws(tab) == "1 throw"
}

test "Space throws once Play has closed the album, and not before" {
  tab = open_game()
  tab.press("up")
  tab.press("space")
  tab.press_in("Album", "space")
  tab.press("space")
  expect throws(tab) == "1 throw" and cleared(tab) == "0 of 999 cleared"
  tab.press_in("Play tree 1", "space")
  expect throws(tab) == "1 throw" and not has_dialog(tab)
  tab.press("space")
  expect throws(tab) == "2 throws"
}

// A held Space.

test "a Space that made the last throw doesn't also press Try again when it's let go" {
  set_time_limit(2m)
  tab = open_game()
  for lean in [44.0, 44.0, 38.0] {
    throw(tab, lean, 80.0)
    wait(3s)
  }

  tab.press("left")
  hold_while(tab, "space", () => wait_for_portrait(tab, within: 12s))
  expect has_portrait(tab) and throws(tab) == "4 throws"
}

test "a held Space that has thrown presses no button that the focus then comes to" {
  set_time_limit(2m)
  tab = open_game()
  for button in buttons + ["dialog button", "dialog input"] {
    tab.press_in("Start over", "enter")
    tab.press("up")
    is_in_help = button.starts_with("dialog")
    hold_while(tab, "space", () => {
      if is_in_help { tab.press("?") }
      tab.focus(css(button))
    })

    expect throws(tab) == "1 throw" and chosen(tab) == ["Ball"] and not is_muted(tab)
    expect has_help(tab) == is_in_help
    expect not has_album(tab) and not says_still_air(tab)
    if has_help(tab) { tab.press("escape") }
  }
}

test "a held Space that began on a button presses it once, and doesn't throw" {
  tab = open_game()
  tab.press("up")
  tab.focus("Mute")
  hold(tab, "space", repeats: 3)
  expect is_muted(tab) and throws(tab) == "0 throws"
}

test "a held Space ticks Breeze once" {
  tab = open_game()
  tab.press("?")
  tab.press("tab")
  hold(tab, "space", repeats: 3)
  expect not tab.is_checked(breeze_box) and says_still_air(tab) and throws(tab) == "0 throws"
}

test "wherever Space is held, it does just what a short press does" {
  set_time_limit(8m)
  expect_held_as_pressed(each(Scene.all), "space")
}
