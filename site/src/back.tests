// What the browser's Back and Forward do.
import test_tabs { BrowserTab, css, wait }

import ./looking {
  has_album, is_replaying, lob_aside, open_game, places, remark, right_shoe_thrown,
  throw_on_second_tree, throws, wait_for_portrait, win_first_tree, yard_colors,
}
import ./rules/codes { loss_code, quick_win_code }

with test_tabs

fn is_playing(tab: BrowserTab, tree: Int, count: Int) -> Bool {
  not is_replaying(tab)
    and tab.count(css("dialog")) == 0
    and tab.texts(css("#tree"))[0].starts_with("No. {tree},")
    and throws(tab) == count.with_noun("throw", "throws")
}

test "Back ends a replay and then closes the album, and my throw lands where it would have" {
  set_time_limit(3m)
  undisturbed = throw_on_second_tree()
  wait(4s)
  landed = (places(undisturbed), remark(undisturbed), yard_colors(undisturbed))
  undisturbed.close()

  tab = throw_on_second_tree()
  tab.click("Album")
  tab.click("Watch win on tree 1")
  wait(1s)
  tab.back()
  expect not is_replaying(tab) and has_album(tab) and places(tab) == right_shoe_thrown
  expect tab.is_focused("Watch win on tree 1")
  tab.back()
  expect is_playing(tab, 2, 1) and tab.address() == "/?tree=2"
  wait(4s)
  expect (places(tab), remark(tab), yard_colors(tab)) == landed
  tab.forward()
  expect is_playing(tab, 2, 1)
}

test "on the tab's first page, Back closes the album, and leaves a replay for my portrait" {
  set_time_limit(3m)
  tab = open_game()
  lob_aside(tab)
  tab.click("Album")
  tab.back()
  expect is_playing(tab, 1, 1) and tab.address() == "/"

  tab.click("Start over")
  wait(200ms)
  win_first_tree(tab)
  wait_for_portrait(tab)
  for waits_for_its_end in [false, true] {
    tab.click("Watch")
    if waits_for_its_end { wait_for_portrait(tab) }
    expect is_replaying(tab)
    tab.back()
    expect not is_replaying(tab) and tab.is_visible("Try again")
  }
}

test "however the album was closed, one Back goes to the tree before" {
  set_time_limit(2m)
  tab = open_game()
  tab.click("Skip to the next tree")
  tab.click("Album")
  tab.click("Close the album")
  tab.click("Album")
  tab.press("escape")
  tab.click("Album")
  tab.back()
  expect is_playing(tab, 2, 0)
  tab.back()
  expect is_playing(tab, 1, 0)

  tab.click("Skip to the next tree")
  tab.click("Album")
  tab.click("Play tree 5")
  expect is_playing(tab, 5, 0) and tab.address() == "/?tree=5"
  tab.back()
  expect is_playing(tab, 2, 0)
}

fn watch_from_album_on_second_tree() -> BrowserTab {
  tab = open_game()
  tab.store(:local, "album/1/win/1", quick_win_code)
  tab.click("Skip to the next tree")
  lob_aside(tab)
  tab.click("Album")
  tab.click("Watch win on tree 1")
  tab
}

test "a reload in a replay gives a fresh round with nothing open, and Back then leaves it" {
  tab = watch_from_album_on_second_tree()
  tab.reload()
  expect is_playing(tab, 2, 0) and tab.address() == "/?tree=2"
  tab.back()
  expect is_playing(tab, 1, 0)
}

test "Back from a link that was pasted over a replay returns to my round, with nothing open" {
  tab = watch_from_album_on_second_tree()
  tab.visit("/?tree=2#replay={loss_code}")
  wait(100ms)
  expect is_replaying(tab)
  tab.back()
  expect is_playing(tab, 2, 1) and tab.address() == "/?tree=2"
  tab.back()
  expect is_playing(tab, 1, 0)
}
