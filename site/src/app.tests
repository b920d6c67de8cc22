import test_tabs { TestColor, css, open_tab, wait }

with test_tabs

test "the yard has a trunk in the middle, and a lawn beside it" {
  tab = open_tab("/")
  wait(100ms)
  box = tab.bounding_box(css("#yard"))
  expect tab.color_at(css("#yard"), box.width / 2.0, box.height * 0.945)
    == TestColor { r: 105, g: 70, b: 57, a: 255 }
  expect tab.color_at(css("#yard"), box.width * 0.8, box.height * 0.925)
    == TestColor { r: 127, g: 186, b: 98, a: 255 }
}
