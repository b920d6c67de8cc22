import test_tabs { BrowserTab, becomes_true, css, role, wait }

import ./rules/codes { loss_code, quick_win_code }
import ./testing/gestures { lob_aside, throw }
import ./testing/pixels { expect_on_screen, phones, yard_colors }
import ./testing/reading {
  best, cleared, has_dialog, has_portrait, is_paused, is_playing, is_replaying, leaf, places,
  portrait, remark, right_shoe_thrown, saved_portrait, storage_of, throws, tree_on_sign,
  wait_for_portrait,
}
import ./testing/rounds { lose_first_tree, lose_sixth_tree, win_first_tree_in }
import ./testing/tabs { open_game }

with test_tabs

fn numbers(tab: BrowserTab) -> List<Text> { tab.texts(css("#leaves h3")) }

fn numbered(first: Int, last: Int) -> List<Text> {
  List.filled_by(last - first + 1, index => "No. {first + index}")
}

fn go_to(tab: BrowserTab, tree: Str) {
  tab.type("Go to tree", tree)
  tab.press("enter")
}

// Waits for a tree's small portrait, and gives its title and whether it's night there.
fn thumbnail(tab: BrowserTab, tree: Int) -> (Text, Bool) {
  canvas = css("#leaf-{tree} canvas")
  expect becomes_true(2s, () => tab.count(canvas) == 1)
  sky = tab.color_at(canvas, 20.0, 50.0)
  expect sky.a == 255
  (tab.name_of(canvas), sky.g < 100)
}

test "the album opens at my tree's page, turns, goes to a number and plays a tree" {
  set_time_limit(2m)
  tab = open_game("/?tree=14")
  tab.click("Album")
  expect cleared(tab) == "0 of 999 cleared" and numbers(tab) == numbered(13, 24)
  expect leaf(tab, 14) == "No. 14, The Old Oak, Play" and tab.count(css("#leaves canvas")) == 0
  expect tab.texts(css("#leaves button")) == List.filled(12, Text("Play"))
  for nowhere in ["0", "1000", "oak", "", "-3", "2.5"] {
    go_to(tab, nowhere)
    expect numbers(tab) == numbered(13, 24) and tab.is_visible("The trees go from 1 to 999.")
  }

  tab.click("Next page")
  expect numbers(tab) == numbered(25, 36) and tab.count(role(:alert)) == 0
  for _ in 0..3 { tab.press_in("Previous page", "space") }
  expect numbers(tab) == numbered(1, 12) and tab.is_focused("Previous page")
  go_to(tab, "999")
  expect numbers(tab) == numbered(997, 999) and tab.is_focused("Play tree 999")
  tab.press_in("Next page", "enter")
  expect numbers(tab) == numbered(997, 999)
  tab.click("Play tree 998")
  expect not has_dialog(tab) and tab.address() == "/?tree=998"
  expect tree_on_sign(tab) == "No. 998, The Old Oak"
}

test "a win is in the album after a reload before its portrait, and its replay returns there" {
  set_time_limit(2m)
  tab = open_game()
  win_first_tree_in(tab, 1)
  expect not has_portrait(tab)
  tab.reload()
  tab.click("Album")
  expect cleared(tab) == "1 of 999 cleared"
  expect leaf(tab, 1) == "No. 1, best 1, The Apple Tree, Play, Watch win"
  expect thumbnail(tab, 1) == ("Everything Recovered", false)

  before = storage_of(tab)
  tab.press_in("Watch win on tree 1", "space")
  expect is_replaying(tab) and not is_paused(tab) and throws(tab) == "0 throws"
  expect becomes_true(1s, () => remark(tab) == "Up goes the lunchbox, 15° right, at 88% power.")
  expect throws(tab) == "1 throw"
  wait_for_portrait(tab)
  expect portrait(tab)?.starts_with("Everything Recovered.") == true
  tab.press("escape")
  expect not is_replaying(tab) and tab.is_focused("Watch win on tree 1")
  expect storage_of(tab) == before
}

test "a loss replays to the saved portrait on a phone, and stays the small one after a win" {
  set_time_limit(4m)
  tab = open_game()
  lose_first_tree(tab)
  wait_for_portrait(tab)
  saved = saved_portrait(tab)
  tab.press("escape")
  tab.click("Album")
  expect cleared(tab) == "0 of 999 cleared"
  expect leaf(tab, 1) == "No. 1, decorated, The Apple Tree, Play, Watch loss, Show me"

  tab.resize(360, 640, pixel_ratio: 2.0)
  tab.set_frame_rate(17)
  tab.click("Watch loss on tree 1")
  for _ in 0..2 {
    wait(3300ms)
    tab.press("space")
    wait(700ms)
    expect is_paused(tab)
    tab.press("space")
  }

  wait_for_portrait(tab)
  expect saved_portrait(tab) == saved
  tab.click("Close")

  // My round is over, so this starts another.
  tab.resize(1200, 800)
  tab.click("Play tree 1")
  wait(200ms)
  win_first_tree_in(tab, 1)
  tab.click("Album")
  expect leaf(tab, 1) == "No. 1, best 1, The Apple Tree, Play, Watch win, Watch loss, Show me"
  expect thumbnail(tab, 1) == ("The Apple Tree, Fully Decorated", true)

  // The portrait waits for the album.
  wait(4s)
  expect not has_portrait(tab)
  tab.click("Close the album")
  wait_for_portrait(tab)
}

test "my throw hangs in the air behind the album and a replay, and then flies on as it would have" {
  set_time_limit(3m)
  undisturbed = open_game("/?tree=2")
  throw(undisturbed, 20.0, 52.0)
  wait(300ms)
  in_the_air = yard_colors(undisturbed)
  wait(2s)
  settled = (places(undisturbed), remark(undisturbed), yard_colors(undisturbed))
  undisturbed.close()

  tab = open_game("/?tree=2")
  tab.store(:local, "album/1/loss", loss_code)
  before = storage_of(tab)
  throw(tab, 20.0, 52.0)
  wait(300ms)
  tab.click("Album")
  wait(1s)
  tab.click("Watch loss on tree 1")
  wait(1s)
  expect tree_on_sign(tab) == "No. 1, The Apple Tree"
  lob_aside(tab)
  for key in ["3", "a", "up"] { tab.press(key) }
  wait(3s)
  expect throws(tab) == "2 throws"
  if each(false, true) { tab.press("escape") } else { tab.click("Stop") }
  wait(500ms)
  expect yard_colors(tab) == in_the_air
  tab.click("Close the album")
  expect tree_on_sign(tab) == "No. 2, The Old Oak" and throws(tab) == "1 throw"
  expect places(tab) == right_shoe_thrown
  wait(2s)
  expect (places(tab), remark(tab), yard_colors(tab)) == settled and storage_of(tab) == before
}

test "an old record counts as cleared with nothing to watch, and another tab's round shows up" {
  tab = open_game()
  tab.store(:local, "records", `{"fewest":[[1,6]]}`)
  tab.reload()
  tab.click("Album")
  expect cleared(tab) == "1 of 999 cleared"
    and leaf(tab, 1) == "No. 1, best 6, The Apple Tree, Play"
  expect tab.count(css("#leaves canvas")) == 0
  tab.store(:local, "album/1/win/1", quick_win_code)
  expect thumbnail(tab, 1) == ("Everything Recovered", false)
  tab.store(:local, "album/1/loss", loss_code)
  expect thumbnail(tab, 1) == ("The Apple Tree, Fully Decorated", true)
}

test "Play on my own tree goes back to my round" {
  tab = open_game()
  lob_aside(tab)
  tab.click("Album")
  tab.click("Play tree 1")
  expect is_playing(tab, 1, 1)
}

test "the album fits a phone, held either way" {
  set_time_limit(2m)
  tab = open_game()
  tab.store(:local, "album/1/loss", loss_code)
  tab.store(:local, "album/1/win/1", quick_win_code)
  tab.click("Album")
  for (width, height) in phones {
    tab.resize(width, height)
    for part in [".album", "#leaves", "#leaves li", "#leaves button"] {
      expect not tab.overflows_horizontally(css(part))
    }

    expect_on_screen(tab, ".album > :is(header, footer) :is(button, input)", width, height)
  }
}

test "Show me comes once I've lost there, replays a win, and doesn't count as mine" {
  set_time_limit(4m)
  tab = open_game("/?tree=6")
  tab.click("Album")
  expect leaf(tab, 6) == "No. 6, The Old Oak, Play"
  tab.press("escape")
  lose_sixth_tree(tab)
  wait_for_portrait(tab)
  before = storage_of(tab)
  from_album = each(false, true)
  if from_album {
    tab.press("escape")
    tab.click("Album")
    tab.click("Show me on tree 6")
  } else {
    tab.click("Show me")
  }

  expect is_replaying(tab) and tree_on_sign(tab) == "No. 6, The Old Oak"
  wait_for_portrait(tab)
  expect portrait(tab) == "Everything Recovered. Child with both shoes on. Tree no. 6, in 3 throws."
  expect not tab.is_visible("Show me")
  tab.click("Close")
  if not from_album {
    expect portrait(tab)?.starts_with("The Old Oak, Fully Decorated.") == true
    tab.press("escape")
    tab.click("Album")
  }

  expect cleared(tab) == "0 of 999 cleared" and best(tab) == []
  expect leaf(tab, 6) == "No. 6, decorated, The Old Oak, Play, Watch loss, Show me"
  expect leaf(tab, 5) == "No. 5, The Apple Tree, Play" and storage_of(tab) == before
}
