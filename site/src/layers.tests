// What the browser's Back and Forward do.
import random
import test_tabs { BrowserTab, becomes_true, wait }

import ./rules/codes { loss_code, quick_win_code, sixth_loss_code }
import ./testing/gestures { lob_aside }
import ./testing/pixels { yard_colors }
import ./testing/reading {
  has_album, has_portrait, is_on, is_playing, is_replaying, places, portrait, remark,
  right_shoe_thrown, saved_portrait, throws, wait_for_portrait,
}
import ./testing/rounds { after_quick_win, lose_sixth_tree, throw_on_second_tree, win_first_tree }
import ./testing/tabs { open_game }

with test_tabs

test "Back ends a replay and then closes the album, and my throw lands where it would have" {
  set_time_limit(3m)
  undisturbed = throw_on_second_tree()
  wait(4s)
  landed = (places(undisturbed), remark(undisturbed), yard_colors(undisturbed))
  undisturbed.close()

  tab = throw_on_second_tree()
  tab.click("Album")
  tab.click("Watch win on tree 1")
  wait(1s)
  tab.back()
  expect not is_replaying(tab) and has_album(tab) and places(tab) == right_shoe_thrown
  expect tab.is_focused("Watch win on tree 1")
  tab.back()
  expect is_playing(tab, 2, 1) and tab.address() == "/?tree=2"
  wait(4s)
  expect (places(tab), remark(tab), yard_colors(tab)) == landed
  tab.forward()
  expect is_playing(tab, 2, 1)
}

test "on the tab's first page, Back closes the album, and leaves a replay for my portrait" {
  set_time_limit(3m)
  tab = open_game()
  lob_aside(tab)
  tab.click("Album")
  tab.back()
  expect is_playing(tab, 1, 1) and tab.address() == "/"

  tab.click("Start over")
  wait(200ms)
  win_first_tree(tab)
  wait_for_portrait(tab)
  for waits_for_its_end in [false, true] {
    tab.click("Watch")
    if waits_for_its_end { wait_for_portrait(tab) }
    expect is_replaying(tab)
    tab.back()
    expect not is_replaying(tab) and tab.is_visible("Try again")
  }
}

test "however the album was closed, one Back goes to the tree before" {
  set_time_limit(2m)
  tab = open_game()
  tab.store(:local, "album/1/loss", loss_code)
  tab.click("Skip to the next tree")
  tab.click("Album")
  tab.click("Close the album")
  tab.click("Album")
  tab.press("escape")
  tab.click("Album")
  tab.back()
  expect is_playing(tab, 2, 0)
  tab.click("Album")
  tab.click("Watch loss on tree 1")
  tab.back()
  expect not is_replaying(tab) and tab.is_focused("Watch loss on tree 1")
  tab.back()
  tab.back()
  expect is_playing(tab, 1, 0) and tab.address() == "/"

  tab.click("Skip to the next tree")
  tab.click("Album")
  tab.click("Play tree 5")
  expect is_playing(tab, 5, 0) and tab.address() == "/?tree=5"
  tab.back()
  expect is_playing(tab, 2, 0)
}

test "Show me in a replay's portrait takes that replay's step, so one Back gives the album" {
  set_time_limit(4m)
  tab = open_game("/?tree=6")
  lose_sixth_tree(tab)
  wait_for_portrait(tab)
  tab.press("escape")
  tab.click("Album")
  tab.click("Play tree 2")
  lob_aside(tab)
  tab.click("Album")
  tab.click("Watch loss on tree 6")
  wait_for_portrait(tab)
  _ = saved_portrait(tab)
  expect tab.downloads().map(file => file.name) == ["tree-6.png"]

  tab.click("Show me")
  expect tab.address() == "/?tree=2#album/watching"
  wait_for_portrait(tab)
  expect portrait(tab) == "Everything Recovered. Child with both shoes on. Tree no. 6, in 3 throws."
  tab.back()
  expect has_album(tab) and tab.is_focused("Watch loss on tree 6")
  tab.back()
  expect is_playing(tab, 2, 1)
}

fn watch_from_album_on_second_tree() -> BrowserTab {
  tab = open_game()
  tab.store(:local, "album/1/win/1", quick_win_code)
  tab.click("Skip to the next tree")
  lob_aside(tab)
  tab.click("Album")
  tab.click("Watch win on tree 1")
  tab
}

test "a reload in a replay gives a fresh round with nothing open, and Back then leaves it" {
  tab = watch_from_album_on_second_tree()
  tab.reload()
  expect is_playing(tab, 2, 0) and tab.address() == "/?tree=2"
  tab.back()
  expect is_playing(tab, 1, 0)
}

test "a link that's pasted over my round plays, and Back returns to that round" {
  tab = open_game()
  lob_aside(tab)
  tab.visit("/#replay={loss_code}")
  wait(100ms)
  expect is_replaying(tab)
  tab.back()
  expect not is_replaying(tab) and tab.address() == "/" and throws(tab) == "1 throw"
}

test "Watch in a link's portrait is still the link's replay, so one Back returns to my round" {
  set_time_limit(2m)
  tab = open_game("/?tree=2")
  lob_aside(tab)
  link = "/?tree=2#replay={sixth_loss_code}"
  tab.visit(link)
  wait_for_portrait(tab)
  tab.click("Watch")
  expect is_replaying(tab) and not has_portrait(tab) and is_on(tab, 6, 0)
  expect becomes_true(3s, () => is_on(tab, 6, 1)) and tab.address() == link
  tab.back()
  expect is_playing(tab, 2, 1) and tab.address() == "/?tree=2"
}

test "Back from a link that was pasted over a replay returns to my round, with nothing open" {
  tab = watch_from_album_on_second_tree()
  tab.visit("/?tree=2#replay={loss_code}")
  wait(100ms)
  expect is_replaying(tab)
  tab.back()
  expect is_playing(tab, 2, 1) and tab.address() == "/?tree=2"
  tab.back()
  expect is_playing(tab, 1, 0)
}

test "Back ends a link that was pasted over my portrait's replay" {
  set_time_limit(2m)
  tab = after_quick_win()
  tab.click("Watch")
  tab.visit("/#replay={loss_code}")
  wait(100ms)
  tab.back()
  expect not is_replaying(tab) and tab.is_visible("Try again") and tab.address() == "/"
}

test "an address that was copied with the album or a replay open gives its tree" {
  tab = open_game("/?tree=3#{each("album", "watching", "album/watching", "watching/album")}")
  expect is_playing(tab, 3, 0) and tab.address() == "/?tree=3"
}

type Step =
  | throw
  | next_tree
  | open_album
  | play
  | watch
  | button
  | escape
  | back
  | forward
  | reload

// What a player expects of a visit: the history is the trees that she went to, and nothing else.
data Visit {
  trees: List<Int> = [1],
  trees_ahead: List<Int> = [],
  throws: Int = 0,
  has_album: Bool = false,
  is_watching: Bool = false,
  has_just_gone_back: Bool = false,
}

fn Visit.tree(self) -> Int { @trees[@trees.size - 1] }

fn Visit.allows(self, step: Step) -> Bool {
  match step {
    :throw => not @has_album and @throws < 4
    :next_tree | :open_album => not @has_album
    :play | :watch => @has_album and not @is_watching
    :button | :escape | :reload => @has_album
    :back => @has_album or @trees.size > 1
    :forward => @has_just_gone_back or not @trees_ahead.is_empty()
  }
}

fn Visit.take_step(edit self, step: Step) {
  match step {
    :throw => @throws += 1
    :next_tree | :play => self = Visit { trees: @trees + [@tree() + 1] }
    :open_album => (@has_album, @trees_ahead) = (true, [])
    :watch => @is_watching = true
    :button | :escape | :back if @is_watching => @is_watching = false
    :button | :escape | :back if @has_album => @has_album = false
    :button | :escape => {}
    :back => {
      @trees_ahead.push(@trees.pop() else return)
      @throws = 0
    }
    :forward => {
      @trees.push(@trees_ahead.pop() else return)
      @throws = 0
    }
    :reload => (@throws, @has_album, @is_watching) = (0, false, false)
  }

  @has_just_gone_back = step == :back
}

fn take_step(tab: BrowserTab, step: Step, visit: Visit) {
  match step {
    :throw => for key in ["up", "space"] { tab.press(key) }
    :next_tree => tab.click("Skip to the next tree")
    :open_album => tab.click("Album")
    :play => tab.click("Play tree {visit.tree() + 1}")
    :watch => tab.click("Watch win on tree 1")
    :button => tab.click(if visit.is_watching { "Stop" } else { "Close the album" })
    :escape => tab.press("escape")
    :back => tab.back()
    :forward => tab.forward()
    :reload => tab.reload()
  }
}

test "in any visit, only a reload or going to another tree ends my round" {
  set_time_limit(3m)
  var rng = random.new(each(1..=5)), visit = Visit {}
  tab = open_game()
  tab.store(:local, "album/1/win/1", quick_win_code)
  for _ in 0..40 {
    step = rng.choice(Step.all.filter(step => visit.allows(step))) else panic("there's a way on")
    take_step(tab, step, visit)
    visit.take_step(step)
    expect is_replaying(tab) == visit.is_watching
    expect has_album(tab) == (visit.has_album and not visit.is_watching)
    if not visit.is_watching { expect is_on(tab, visit.tree(), visit.throws) }
  }
}
