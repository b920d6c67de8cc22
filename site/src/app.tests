import test_tabs { css, wait }

import ./rules/round { Round }
import ./rules/vector { xy }
import ./testing/gestures { throw }
import ./testing/pixels { color_in_yard, expect_on_screen, paper, rake_purple, rake_wood, shoe_red }
import ./testing/rounds { drop_aside }
import ./testing/tabs { open_game }

with test_tabs

test "the yard has a trunk in the middle, and a lawn beside it" {
  tab = open_game()
  expect color_in_yard(tab, xy(0.0, -3.0)) == (105, 70, 57)
  expect color_in_yard(tab, xy(400.0, -18.0)) == (127, 186, 98)
}

test "the stuck shoe is drawn where the rules say that it hangs" {
  tab = open_game()
  shoe = Round(1).item(:left_shoe).body.position
  expect color_in_yard(tab, shoe + xy(4.0, 2.0)) == shoe_red
}

test "a fallen rake is drawn where the rules put it, with its head at the right end" {
  tab = open_game()
  rake = drop_aside(tab, :rake)
  expect color_in_yard(tab, rake.position + rake.up() * 56.0) == rake_purple
  expect color_in_yard(tab, rake.position) == rake_wood
}

test "she speaks up when the second shoe sticks, and starting over hushes her" {
  tab = open_game()
  bubble = xy(-200.0, -165.0)
  throw(tab, 44.0, 80.0)
  wait(1500ms)
  expect color_in_yard(tab, bubble) == paper
  tab.click("Start over")
  wait(200ms)
  expect color_in_yard(tab, bubble) != paper
}

test "the whole tray is on the screen of a phone, held either way" {
  tab = open_game()
  for (width, height) in [(360, 640), (740, 340)] {
    tab.resize(width, height)
    wait(200ms)
    expect not tab.overflows_horizontally(css("html"))
    yard = tab.bounding_box(css("#yard"))
    expect yard.width >= 340.0 and yard.height >= 340.0
    expect_on_screen(tab, ".slot", width, height)
    for slot in tab.bounding_boxes(css(".slot")) { expect not slot.overlaps(yard) }
  }
}

test "clicking and typing at random doesn't break the page" {
  set_time_limit(2m)
  open_game().run_random_steps(40)
}
