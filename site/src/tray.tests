import test_tabs { BrowserTab, css, wait }

import ./testing/gestures { throw }
import ./testing/pixels { expect_on_screen }
import ./testing/reading { remark }
import ./testing/tabs { open_game }

with test_tabs

fn grip(tab: BrowserTab, id: Str) -> F64 {
  tab.value(css("#{id} meter")).to_float() else panic("a meter's value is a number")
}

test "only what's stuck has a bar, and a hit shortens it" {
  tab = open_game(address: "/?tree=4")
  expect tab.count(css("meter")) == 1 and grip(tab, "left_shoe") == 100.0
  throw(tab, 25.0, 85.0)
  wait(600ms)
  expect remark(tab) == "A hit! The left shoe is still stuck fast."
  expect 0.0 < grip(tab, "left_shoe") < 90.0
}

test "the whole tray is on the screen of a phone, held either way" {
  tab = open_game()
  for (width, height) in [(360, 640), (740, 340)] {
    tab.resize(width, height)
    wait(200ms)
    expect not tab.overflows_horizontally(css("html"))
    yard = tab.bounding_box(css("#yard"))
    expect yard.width >= 340.0 and yard.height >= 340.0
    expect_on_screen(tab, ".slot", width, height)
    for slot in tab.bounding_boxes(css(".slot")) { expect not slot.overlaps(yard) }
  }
}
