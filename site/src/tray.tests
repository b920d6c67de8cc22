import test_tabs { BrowserTab, css, wait }

import ./testing/gestures { throw }
import ./testing/pixels { color_in_yard, lunchbox_teal }
import ./testing/reading { chosen, remark }
import ./testing/tabs { open_game }

with test_tabs

fn grip(tab: BrowserTab, id: Str) -> F64 {
  tab.value(css("#{id} meter")).to_float() else panic("a meter's value is a number")
}

test "only what's stuck has a bar, and a hit shortens it" {
  tab = open_game(address: "/?tree=4")
  expect tab.count(css("meter")) == 1 and grip(tab, "left_shoe") == 100.0
  throw(tab, 25.0, 85.0)
  wait(600ms)
  expect remark(tab) == "A hit! The left shoe is still stuck fast."
  expect 0.0 < grip(tab, "left_shoe") < 90.0
}

test "the chosen thing is the one that she holds up" {
  tab = open_game()
  tab.click(css("#lunchbox"))
  wait(200ms)
  expect chosen(tab) == ["Lunchbox"]
  expect color_in_yard(tab, xy(-330.0 + 19.0, -165.0 + 12.0)) == lunchbox_teal
}
