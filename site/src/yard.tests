// What's drawn in the yard. paint/scene.tests sees whether stuck things can be made out.
import test_tabs { css, wait }

import ./rules/round { Round }
import ./testing/gestures { throw }
import ./testing/pixels { color_in_yard, lunchbox_teal, paper, rake_purple, rake_wood, shoe_red }
import ./testing/reading { chosen }
import ./testing/rounds { drop_aside }
import ./testing/tabs { open_game }

with test_tabs

test "the yard has a trunk in the middle, and a lawn beside it" {
  tab = open_game()
  expect color_in_yard(tab, xy(0.0, -3.0)) == (105, 70, 57)
  expect color_in_yard(tab, xy(400.0, -18.0)) == (127, 186, 98)
}

test "the stuck shoe is drawn where the rules say that it hangs" {
  tab = open_game()
  shoe = Round(1).item(:left_shoe).body.position
  expect color_in_yard(tab, shoe + xy(4.0, 2.0)) == shoe_red
}

test "a fallen rake is drawn where the rules put it, with its head at the right end" {
  tab = open_game()
  rake = drop_aside(tab, :rake)
  expect color_in_yard(tab, rake.position + rake.up() * 56.0) == rake_purple
  expect color_in_yard(tab, rake.position) == rake_wood
}

test "she speaks up when the second shoe sticks, and starting over hushes her" {
  tab = open_game()
  bubble = xy(-200.0, -165.0)
  throw(tab, 44.0, 80.0)
  wait(1500ms)
  expect color_in_yard(tab, bubble) == paper
  tab.click("Start over")
  wait(200ms)
  expect color_in_yard(tab, bubble) != paper
}

test "the chosen thing is the one that she holds up" {
  tab = open_game()
  tab.click(css("#lunchbox"))
  wait(200ms)
  expect chosen(tab) == ["Lunchbox"]
  expect color_in_yard(tab, xy(-330.0 + 19.0, -165.0 + 12.0)) == lunchbox_teal
}
