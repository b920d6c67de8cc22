import test_tabs { BrowserTab, css, wait }

import ./rules/codes { loss_code, quick_win_code }
import ./testing/gestures { throw }
import ./testing/reading { best, leaf, places, storage_of, untouched, wait_for_portrait }
import ./testing/rounds { lose_first_tree, win_first_tree, win_first_tree_in }
import ./testing/tabs { open_game, stand_for }

with test_tabs

// The key and the code of every round that's stored.
fn rounds_stored(tab: BrowserTab) -> List<(Text, Text?)> {
  storage_of(tab).filter(((key, _)) => key.starts_with("album/"))
}

fn notes(tab: BrowserTab) -> List<Text> { tab.texts(css(".ending footer p:not(:empty)")) }

test "the win with the fewest throws is kept, and the older of two that tie" {
  set_time_limit(5m)
  tab = open_game()
  tab.store(:local, "records", `{"fewest":[[1,6]]}`)
  win_first_tree_in(tab, 8)
  first = rounds_stored(tab)
  expect first.size == 1 and first[0].0 == "album/1/win/8" and best(tab) == ["· best 6"]
  for count in [8, 9] {
    tab.click("Start over")
    wait(500ms)
    win_first_tree_in(tab, count)
    expect rounds_stored(tab) == first
  }

  tab.reload()
  wait(200ms)
  win_first_tree_in(tab, 1)
  expect rounds_stored(tab).map(it => it.0) == ["album/1/win/1"] and best(tab) == ["· best 1"]
}

test "a worse win doesn't replace one from another tab, even if this tab never heard of it" {
  set_time_limit(3m)
  tab = open_game()
  if each(false, true) {
    tab.store(:local, "album/1/win/1", quick_win_code, is_heard: false)
  } else {
    win_first_tree_in(open_game(), 1)
  }

  before = rounds_stored(tab)
  win_first_tree_in(tab, 2)
  expect before.size == 1 and rounds_stored(tab) == before
}

test "of two tabs that win in the same moment, the better is kept" {
  set_time_limit(3m)
  (one, other) = (open_game(), open_game())
  worse = if each(false, true) { one } else { other }
  worse.click(css("#lunchbox"))
  throw(worse, 0.0, 10.0)
  wait(1500ms)
  for tab in [one, other] { win_first_tree(tab) }
  for tab in [one, other] { wait_for_portrait(tab) }
  expect rounds_stored(one).map(it => it.0) == ["album/1/win/1"] and best(worse) == ["· best 1"]
}

test "records that can't be read are no obstacle" {
  tab = open_game()
  tab.store(:local, "records", `{"fewest":[[1,6]]}`)
  tab.reload()
  expect best(tab) == ["· best 6"]
  tab.store(:local, "records", "nonsense")
  tab.reload()
  expect best(tab) == [] and places(tab) == untouched
}

test "a stored win that can't be read doesn't keep out a real one" {
  set_time_limit(2m)
  tab = open_game()
  tab.store(:local, "album/1/win/1", "nonsense")
  win_first_tree_in(tab, 1)
  expect tab.stored(:local, "album/1/win/1") == quick_win_code
}

test "the latest loss is kept, and a refusal is reported and loses nothing" {
  set_time_limit(4m)
  tab = open_game()
  tab.store(:local, "album/1/loss", quick_win_code)
  lose_first_tree(tab)
  wait_for_portrait(tab)
  expect notes(tab) == [] and tab.stored(:local, "album/1/loss") != quick_win_code
  tab.click("Try again")
  win_first_tree_in(tab, 2)
  before = rounds_stored(tab)
  expect before.map(it => it.0) == ["album/1/loss", "album/1/win/2"]

  tab.set_storage_full(true)
  tab.click("Start over")
  wait(300ms)
  is_lost = each(false, true)
  if is_lost { lose_first_tree(tab) } else { win_first_tree(tab) }
  wait_for_portrait(tab)
  expect notes(tab) == ["The browser refused to store this round, so it isn’t in the album."]
  expect rounds_stored(tab) == before and tab.is_visible("Watch")
  expect tab.is_visible("Show me") == is_lost

  // The record has a notice of its own.
  expect tab.has_text(css("dialog"), "couldn't be saved on this device") == not is_lost
}

test "a win after 21 minutes sets the record, but can't be kept or watched" {
  set_time_limit(15m)
  tab = open_game()
  stand_for(tab, 21m)
  win_first_tree(tab)
  wait_for_portrait(tab)
  expect best(tab) == ["· best 1"] and notes(tab) == ["This round was too long to keep."]
  expect tab.texts(css(".ending .buttons > *")) == ["Save", "Try again", "Next tree"]
  expect rounds_stored(tab) == []
}

test "a loss that's too long to keep still decorates its tree, and leaves the kept one alone" {
  set_time_limit(15m)
  tab = open_game()
  tab.store(:local, "album/1/loss", loss_code)

  // After this long the breeze is as it was at the start.
  stand_for(tab, 20m + 56_600ms)
  lose_first_tree(tab)
  wait_for_portrait(tab)
  expect notes(tab) == ["This round was too long to keep."]
  expect tab.texts(css(".ending .buttons > *")) == ["Save", "Show me", "Try again", "Next tree"]
  expect tab.stored(:local, "album/1/loss") == loss_code

  tab.store(:local, "album/1/loss", none)
  tab.reload()
  tab.click("Album")
  expect leaf(tab, 1) == "No. 1, decorated, The Apple Tree, Play, Show me"
}
