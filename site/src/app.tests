import test_tabs { open_tab, wait }

import ./looking { color_in_yard, open_game }
import ./rules/round { Round }
import ./rules/vector { xy }

with test_tabs

test "the yard has a trunk in the middle, and a lawn beside it" {
  tab = open_game()
  expect color_in_yard(tab, xy(0.0, -3.0)) == (105, 70, 57)
  expect color_in_yard(tab, xy(400.0, -18.0)) == (127, 186, 98)
}

test "the stuck shoe is drawn where the rules say that it hangs" {
  tab = open_game()
  shoe = Round(1).item(:left_shoe).body.position
  expect color_in_yard(tab, shoe + xy(4.0, 2.0)) == (224, 57, 47)
}
