// The breeze's switch. rules/still_air.tests measures what it does to the tree.
import test_tabs { BrowserTab, becomes_true, css, wait }

import ./commentary { opening }
import ./looking {
  is_kid_at, lose_first_tree, open_game, places, pull, remark, saved_portrait, says_still_air,
  tap_yard, throw, throws, wait_for_portrait,
}
import ./rules/vector { xy }

with test_tabs

const shoe_fell = "in the tree, on the ground, in hand, in hand, in hand"
const shoe_stuck = "in the tree, in the tree, in hand, in hand, in hand"

// A round is a fifth of a second old when `open_game` returns.
fn after_standing(time: Duration) -> BrowserTab {
  tab = open_game()
  wait(time - 200ms)
  tab
}

// Where this throw ends depends on the air, if it's made ten seconds into the first tree.
fn after_telling_throw(tab: BrowserTab) -> Text {
  throw(tab, 42.0, 76.0)
  wait(5s)
  places(tab)
}

test "there's a breeze to begin with" {
  tab = after_standing(10s)
  expect not says_still_air(tab) and remark(tab) == opening
  expect after_telling_throw(tab) == shoe_fell
}

test "B drops the wind, costs no throw, and a throw that fell now sticks" {
  tab = after_standing(2s)
  tab.press("b")
  expect remark(tab) == "The wind drops." and says_still_air(tab) and throws(tab) == "0 throws"
  wait(8s)
  expect after_telling_throw(tab) == shoe_stuck
}

test "a second B brings the breeze back, as if it had never stopped" {
  tab = after_standing(1s)
  tab.press("b")
  wait(4s)
  tab.press("b")
  expect remark(tab) == "The breeze picks up." and not says_still_air(tab)
  wait(5s)
  expect after_telling_throw(tab) == shoe_fell
}

test "a held B switches once and leaves the aim, and new rounds begin in still air" {
  tab = open_game()
  tab.press("up")
  tab.key_down("b")
  for _ in 0..3 {
    tab.key_repeat("b")
    expect says_still_air(tab)
  }

  tab.key_up("b")
  tab.press("space")
  expect says_still_air(tab) and throws(tab) == "1 throw"
  tab.click("Start over")
  expect says_still_air(tab) and throws(tab) == "0 throws" and remark(tab) == opening
  tab.click("Skip to the next tree")
  expect says_still_air(tab) and tab.texts(css("#tree")) == ["No. 2, The Old Oak"]
  expect remark(tab) == opening
}

test "B doesn't call off a drag, a flight, a walk or a fetch" {
  set_time_limit(2m)
  tab = open_game()
  pull(tab, 6.0, 20.0)
  tab.press("b")
  tab.pointer_up()
  tab.press("b")
  expect places(tab) == "in the tree, in flight, in hand, in hand, in hand"
  tap_yard(tab, xy(200.0, 10.0))
  wait(200ms)
  tab.press("b")
  wait(2s)
  expect is_kid_at(tab, 200.0) and places(tab) == shoe_fell
  tab.press("2")
  wait(200ms)
  tab.press("b")
  wait(3s)
  expect places(tab) == "in the tree, in hand, in hand, in hand, in hand"
  expect throws(tab) == "1 throw" and not says_still_air(tab)
}

test "once the round is over, B moves nothing and leaves the last word, but holds for the next" {
  set_time_limit(2m)
  tab = open_game()
  lose_first_tree(tab)
  wait_for_portrait(tab)
  before = saved_portrait(tab)
  tab.press("escape")
  tab.press("b")
  wait(2s)
  expect remark(tab) == "There’s nothing left to throw. It does look festive."
  expect says_still_air(tab)

  // The portrait is drawn afresh from the round as it stands.
  tab.click("See the portrait")
  expect saved_portrait(tab) == before
  tab.press("escape")
  tab.click("Start over")
  expect says_still_air(tab) and throws(tab) == "0 throws"
}

test "if the browser won't store the switch, it works until a reload" {
  set_time_limit(2m)
  tab = after_standing(2s)
  tab.set_storage_full(true)
  tab.press("b")
  expect says_still_air(tab)
  wait(8s)
  expect after_telling_throw(tab) == shoe_stuck
  tab.hide()
  tab.show()
  tab.store(:local, "muted", "true")
  tab.click("Start over")
  expect says_still_air(tab)
  tab.press("b")
  expect not says_still_air(tab)
  tab.press("b")
  tab.reload()
  expect not says_still_air(tab)
}

test "a switch in one tab stills the round in another" {
  set_time_limit(2m)
  (tab, other) = (open_game(), open_game("/?tree=2"))
  wait(1600ms)
  other.press("b")
  expect becomes_true(1s, () => says_still_air(tab)) and remark(tab) == "The wind drops."
  other.close()
  wait(8s)
  expect after_telling_throw(tab) == shoe_stuck
}

test "a stored switch that can't be read leaves the breeze on" {
  tab = open_game()
  tab.store(:local, "breeze", "nonsense")
  tab.reload()
  expect not says_still_air(tab)
  tab.press("b")
  tab.reload()
  expect says_still_air(tab) and remark(tab) == opening
}
