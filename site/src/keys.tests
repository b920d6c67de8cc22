import test_tabs { css, wait }

import ./rules/codes { quick_win_code }
import ./testing/gestures { hold, pull }
import ./testing/pixels { is_kid_at }
import ./testing/reading { chosen, places, remark, throws, wait_for_portrait }
import ./testing/rounds { lose_first_tree }
import ./testing/tabs { open_game }

with test_tabs

test "the arrows aim, even while they're held, and Space throws" {
  tab = open_game()
  tab.press("3")
  hold(tab, "left", repeats: 11)
  tab.press("down")
  expect remark(tab) == "Aiming 4° left, at 68% power. Space throws." and chosen(tab) == ["Ball"]
  tab.press("space")
  expect places(tab) == "in the tree, in hand, in flight, in hand, in hand"
}

test "the first Space only shows the aim, and holding Space throws just once" {
  tab = open_game()
  tab.press("space")
  expect throws(tab) == "0 throws"
    and remark(tab) == "Aiming 20° right, at 70% power. Space throws."
  hold(tab, "space", repeats: 4)
  expect throws(tab) == "1 throw"
}

test "Space presses a button that has the focus, but not once the keys have aimed" {
  tab = open_game()
  tab.click("Start over")
  tab.press("up")
  tab.press("space")
  expect throws(tab) == "1 throw"
  tab.press_in("Start over", "space")
  expect throws(tab) == "0 throws"
}

test "Space throws on the next tree, after the arrow that led there" {
  tab = open_game()
  tab.press("up")
  tab.press_in("Skip to the next tree", "enter")
  tab.press("space")
  expect tab.address() == "/?tree=2" and throws(tab) == "1 throw"
}

test "wherever Tab leaves the focus, Space presses a button or else throws" {
  set_time_limit(2m)
  tab = open_game("/?tree=2")

  // There are two arrows, four tools and five things.
  for stop in 1..=11 {
    tab.reload()
    tab.press("up")
    tab.focus("Previous tree")
    for _ in 1..stop { tab.press("tab") }
    is_on_button = tab.count(css("button:focus")) == 1
    expect is_on_button == (stop > 2)
    tab.press("space")
    expect throws(tab) == if is_on_button { "0 throws" } else { "1 throw" }
  }
}

test "Space throws after the control that had the focus has gone" {
  set_time_limit(2m)
  tab = open_game("/?tree=2")
  tab.press_in("Previous tree", "enter")
  if each(false, true) {
    lose_first_tree(tab)
    wait_for_portrait(tab, within: 8s)
    tab.press("escape")
    tab.press_in("See the portrait", "space")
    tab.press_in("Try again", "space")
  }

  tab.press("space")
  tab.press("space")
  expect throws(tab) == "1 throw"
}

test "Escape calls off a drag" {
  tab = open_game()
  pull(tab, -40.0, 120.0)
  tab.press("escape")
  tab.pointer_up()
  expect throws(tab) == "0 throws"
}

test "D and A walk, and the shoe in the tree can't be picked" {
  tab = open_game()
  for key in ["d", "d", "d", "a", "1"] {
    tab.press(key)
    wait(300ms)
  }

  expect is_kid_at(tab, -230.0) and chosen(tab) == ["Right shoe"]
}

test "the help explains the album, and lists a replay's keys while there is one" {
  tab = open_game("/#replay={quick_win_code}")
  tab.press("?")
  for words in ["The album", "Watch", "Show me", "Copy link"] {
    expect tab.texts(css(".help strong")).has(words)
  }

  expect tab.texts(css(".keys dt")) == ["Pause", "Stop"]
}

test "keys don't reach the game through the help" {
  tab = open_game()
  tab.press("?")
  expect tab.is_visible("Aim left")
  tab.press("4")
  tab.click("Back to the tree")
  expect not tab.is_visible("Aim left") and chosen(tab) == ["Right shoe"]
}
