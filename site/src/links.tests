import test_tabs { BrowserTab, becomes_true, css, open_tab, wait }

import ./rules/codes { loss_code, quick_win_code }
import ./rules/wins { known_win }
import ./testing/pixels { expect_on_screen, phones }
import ./testing/reading {
  best, cleared, is_playing, is_replaying, places, remark, saved_portrait, storage_of, throws,
  untouched, wait_for_portrait,
}
import ./testing/rounds { after_quick_win, lose_first_tree }
import ./testing/tabs { open_game }

with test_tabs

fn visitor(address: Str) -> BrowserTab {
  tab = open_tab(address, browser: "friend")
  tab.set_frame_rate(10)
  wait(100ms)
  tab
}

fn is_fresh_on(tab: BrowserTab, tree: Int) -> Bool {
  is_playing(tab, tree, 0)
    and tab.address() == "/?tree={tree}"
    and best(tab) == []
    and places(tab) == untouched
}

test "a link plays the round in another browser, and leaves a fresh round and nothing kept" {
  set_time_limit(3m)
  mine = after_quick_win()
  saved = saved_portrait(mine)
  mine.click("Copy link")
  expect becomes_true(1s, () => mine.is_visible("Link copied."))
  link = mine.copied() else panic("the link should have been copied")
  expect link.starts_with("http") and link.ends_with("/#replay={quick_win_code}")
  mine.close()

  tab = visitor("/#replay={quick_win_code}")
  expect is_replaying(tab)
  wait_for_portrait(tab)
  expect saved_portrait(tab) == saved
  tab.click("Copy link")
  expect becomes_true(1s, () => tab.is_visible("Link copied."))
  expect tab.copied()?.ends_with("/#replay={quick_win_code}") == true
  tab.click("Close")
  expect is_fresh_on(tab, 1) and remark(tab) == commentary.opening
  tab.click("Album")
  expect cleared(tab) == "0 of 999 cleared" and storage_of(tab) == []
}

test "stopping a link's replay leaves a round on its tree, which can be played" {
  tab = visitor("/#replay={code_of(known_win(6) else panic("tree 6 has a win"))}")
  wait(1s)
  expect is_replaying(tab) and throws(tab) == "1 throw"
  tab.press("escape")
  expect is_fresh_on(tab, 6)
  tab.press("space")
  tab.press("space")
  expect throws(tab) == "1 throw"
}

test "somebody else's loss doesn't earn Show me" {
  set_time_limit(2m)
  tab = visitor("/#replay={loss_code}")
  wait_for_portrait(tab)
  expect tab.texts(css(".buttons > *")) == ["Save", "Watch", "Copy link", "Close"]
  tab.store(:local, "losses", `{"trees":[1]}`)
  expect tab.is_visible("Show me")
}

test "a link that's cut short, unreadable or unfinished gives a fresh first tree, and says so" {
  set_time_limit(3m)
  win = read_code(quick_win_code) else panic("the quick win can be read")
  for address in [
    "/#replay={quick_win_code[..quick_win_code.size - 5]}",
    "/#replay=",
    "/#rep",
    "/?tree=5#replay=%E0%A4%A",
    "/#replay={code_of(Recording { ..win, tree: 7 })}",
    "/#replay={code_of(Recording { ..win, cues: [] })}",
    "/#replay={code_of(Recording { ..win, steps: 288_001 })}",
  ] {
    tab = visitor(address)
    expect is_fresh_on(tab, 1) and remark(tab) == "That replay can't be played."
    tab.close()
  }
}

test "a link that's pasted over another one plays" {
  tab = visitor("/#replay={loss_code}")
  tab.visit("/#replay={quick_win_code}")
  expect becomes_true(2s, () => remark(tab) == "Up goes the lunchbox, 15° right, at 88% power.")
}

data RefusingCopier {}

RefusingCopier is Copier {
  fn write(self, text: Str) -> Copier.write { :refused }
}

test "a link that can't be copied is shown, and fits a phone" with Copier = RefusingCopier {} {
  set_time_limit(3m)
  tab = open_game()
  lose_first_tree(tab)
  wait_for_portrait(tab)
  tab.click("Copy link")
  expect becomes_true(1s, () => tab.is_focused("Link"))
  expect tab.value("Link").ends_with("/#replay={loss_code}") and not tab.is_visible("Link copied.")
  for (width, height) in phones + [(1280, 720)] {
    tab.resize(width, height)
    expect_on_screen(tab, ".ending :is(canvas, button, a, input)", width, height)
  }
}
