// The breeze's switch. rules/still_air.tests measures what it does to the tree.
import test_tabs { BrowserTab, becomes_true, css, wait }

import ./commentary { opening, replay_opening }
import ./rules/codes { loss_code, still_win_code }
import ./rules/vector { xy }
import ./testing/gestures { pull, tap_yard, throw }
import ./testing/pixels { is_kid_at }
import ./testing/reading {
  best, breeze_box, is_replaying, places, portrait, remark, right_shoe_thrown, saved_portrait,
  says_still_air, storage_of, throws, tree_on_sign, untouched, wait_for_portrait, wait_for_win,
}
import ./testing/rounds { lose_first_tree }
import ./testing/tabs { open_game, stand_for }

with test_tabs

const shoe_fell = "in the tree, on the ground, in hand, in hand, in hand"
const shoe_stuck = "in the tree, in the tree, in hand, in hand, in hand"

// A round is a fifth of a second old when `open_game` returns.
fn after_standing(time: Duration) -> BrowserTab {
  tab = open_game()
  wait(time - 200ms)
  tab
}

// Where this throw ends depends on the air, if it's made ten seconds into the first tree.
fn after_telling_throw(tab: BrowserTab) -> Text {
  throw(tab, 42.0, 76.0)
  wait(5s)
  places(tab)
}

fn is_ticked(tab: BrowserTab) -> Bool {
  tab.click("How to play")
  was_ticked = tab.is_checked(breeze_box)
  tab.press("escape")
  was_ticked
}

test "there's a breeze to begin with" {
  tab = after_standing(10s)
  expect is_ticked(tab) and not says_still_air(tab) and remark(tab) == opening
  expect after_telling_throw(tab) == shoe_fell
}

test "B drops the wind, costs no throw, and a throw that fell now sticks" {
  tab = after_standing(2s)
  tab.press("b")
  expect remark(tab) == "The wind drops." and says_still_air(tab) and throws(tab) == "0 throws"
  expect not is_ticked(tab)
  wait(8s)
  expect after_telling_throw(tab) == shoe_stuck
}

test "unticking Breeze outlasts a reload, and the same throw then wins whenever it's made" {
  set_time_limit(4m)
  tab = open_game()
  tab.click("How to play")
  tab.click(breeze_box)
  expect remark(tab) == "The wind drops." and not tab.is_checked(breeze_box)
  tab.reload()
  tab.set_frame_rate(10)
  expect says_still_air(tab)
  stand_for(tab, each(2s, 10s, 1m))
  tab.click(css("#lunchbox"))
  throw(tab, 14.0, 84.0)
  wait_for_win(tab)
  expect best(tab) == ["· best 1"]

  // It's the tree's one record, whatever the air.
  tab.click("How to play")
  tab.click(breeze_box)
  tab.press("escape")
  tab.click("Start over")
  expect not says_still_air(tab) and best(tab) == ["· best 1"]
  wait(2s)
  tab.click(css("#lunchbox"))
  throw(tab, 14.0, 84.0)
  wait(6s)
  expect places(tab).ends_with(", in the tree")
}

test "a second B brings the breeze back, as if it had never stopped" {
  tab = after_standing(1s)
  tab.press("b")
  wait(4s)
  tab.press("b")
  expect remark(tab) == "The breeze picks up." and not says_still_air(tab)
  wait(5s)
  expect after_telling_throw(tab) == shoe_fell
}

test "new rounds begin in still air" {
  tab = open_game()
  for key in ["up", "b", "space"] { tab.press(key) }
  expect says_still_air(tab) and throws(tab) == "1 throw"
  tab.click("Start over")
  expect says_still_air(tab) and throws(tab) == "0 throws" and remark(tab) == opening
  tab.click("Skip to the next tree")
  expect says_still_air(tab) and tree_on_sign(tab) == "No. 2, The Old Oak"
  expect remark(tab) == opening
}

test "B doesn't call off a drag, a flight, a walk or a fetch" {
  set_time_limit(2m)
  tab = open_game()
  pull(tab, 6.0, 20.0)
  tab.press("b")
  tab.pointer_up()
  tab.press("b")
  expect places(tab) == right_shoe_thrown
  tap_yard(tab, xy(200.0, 10.0))
  wait(200ms)
  tab.press("b")
  wait(2s)
  expect is_kid_at(tab, 200.0) and places(tab) == shoe_fell
  tab.press("2")
  wait(200ms)
  tab.press("b")
  wait(3s)
  expect places(tab) == untouched
  expect throws(tab) == "1 throw" and not says_still_air(tab)
}

test "once the round is over, B moves nothing and leaves the last word, but holds for the next" {
  set_time_limit(2m)
  tab = open_game()
  lose_first_tree(tab)
  wait_for_portrait(tab)
  before = saved_portrait(tab)
  tab.press("escape")
  tab.press("b")
  wait(2s)
  expect remark(tab) == "There’s nothing left to throw. It does look festive."
  expect says_still_air(tab)

  // The portrait is drawn afresh from the round as it stands.
  tab.click("See the portrait")
  expect saved_portrait(tab) == before
  tab.press("escape")
  tab.click("Start over")
  expect says_still_air(tab) and throws(tab) == "0 throws"
}

test "if the browser won't store the switch, it works until a reload" {
  set_time_limit(2m)
  tab = after_standing(2s)
  tab.set_storage_full(true)
  tab.press("b")
  expect says_still_air(tab) and not is_ticked(tab)
  wait(8s)
  expect after_telling_throw(tab) == shoe_stuck
  tab.hide()
  tab.show()
  tab.store(:local, "muted", "true")
  tab.click("Start over")
  expect says_still_air(tab)
  tab.press("b")
  expect not says_still_air(tab)
  tab.press("b")
  tab.reload()
  expect not says_still_air(tab) and is_ticked(tab)
}

test "a switch in one tab stills the round in another" {
  set_time_limit(2m)
  (tab, other) = (open_game(), open_game("/?tree=2"))
  wait(1600ms)
  other.press("b")
  expect becomes_true(1s, () => says_still_air(tab)) and remark(tab) == "The wind drops."
  other.close()
  wait(8s)
  expect after_telling_throw(tab) == shoe_stuck
}

test "a stored switch that can't be read leaves the breeze on" {
  tab = open_game()
  tab.store(:local, "breeze", "nonsense")
  tab.reload()
  expect not says_still_air(tab)
  tab.press("b")
  tab.reload()
  expect says_still_air(tab) and remark(tab) == opening
}

test "a replay switches the breeze as I did, even in a wait that's cut, and ends as my round did" {
  set_time_limit(3m)
  tab = after_standing(5s)
  tab.press("b")
  wait(8s)
  tab.click(css("#lunchbox"))
  throw(tab, 14.0, 84.0)

  // This is while it's in the air, and before the narrator has a hit to speak of.
  wait(200ms)
  tab.press("b")
  wait_for_portrait(tab)
  mine = saved_portrait(tab)
  tab.click("Watch")
  wait(500ms)
  expect is_replaying(tab) and not says_still_air(tab)
  expect becomes_true(1s, () => says_still_air(tab)) and remark(tab) == "The wind drops."
  expect becomes_true(2s, () => not says_still_air(tab)) and throws(tab) == "1 throw"
  expect remark(tab) == "The breeze picks up."
  wait_for_portrait(tab)
  expect saved_portrait(tab) == mine
}

test "a round that began in still air is kept that way" {
  set_time_limit(2m)
  tab = open_game()
  tab.press("b")
  tab.click("Start over")
  wait(2s)
  tab.click(css("#lunchbox"))
  throw(tab, 14.0, 84.0)
  wait_for_portrait(tab)
  expect tab.stored(:local, "album/1/win/1") == still_win_code
}

test "a link to a round in still air plays in still air, and leaves my breeze on" {
  set_time_limit(2m)
  tab = open_game("/#replay={still_win_code}")
  wait(500ms)
  expect says_still_air(tab) and remark(tab) == replay_opening and is_ticked(tab)
  wait_for_portrait(tab)
  expect portrait(tab) == "Everything Recovered. Child with both shoes on. Tree no. 1, in 1 throw."
  tab.click("Close")
  expect not says_still_air(tab) and storage_of(tab) == []
}

test "B does nothing in a replay, and the help's Breeze switches my round and not the replay" {
  set_time_limit(3m)
  tab = after_standing(2s)
  tab.store(:local, "album/1/loss", loss_code)
  tab.click("Album")
  tab.click("Watch loss on tree 1")
  wait(1s)
  tab.press("b")
  expect is_ticked(tab)
  tab.click("How to play")
  tab.click(breeze_box)
  tab.press("escape")
  expect is_replaying(tab) and not says_still_air(tab) and not is_ticked(tab)
  wait_for_portrait(tab)
  expect portrait(tab)?.starts_with("The Apple Tree, Fully Decorated.") == true
  tab.click("Close")
  tab.click("Close the album")
  expect says_still_air(tab) and remark(tab) == "The wind drops."
  wait(8s)
  expect after_telling_throw(tab) == shoe_stuck
}

test "Show me still wins, in the breeze, while mine is off" {
  set_time_limit(2m)
  tab = open_game()
  tab.store(:local, "losses", `{"trees":[6]}`)
  tab.press("b")
  tab.click("Album")
  tab.click("Show me on tree 6")
  wait_for_portrait(tab)
  expect portrait(tab) == "Everything Recovered. Child with both shoes on. Tree no. 6, in 3 throws."
  expect not says_still_air(tab)
  tab.click("Close")
  expect says_still_air(tab)
}
