// Helpers for the page's tests.
import test_tabs { BrowserTab, becomes_true, css, open_tab, wait }

import ./paint/camera { Camera }
import ./rules/vector { Vector, leaning, xy }

// Ten frames a second keeps a long test quick, and the game still runs at its full speed.
pub fn open_game(address: Str = "/") -> BrowserTab {
  tab = open_tab(address)
  tab.resize(1200, 800)
  tab.set_frame_rate(10)
  wait(200ms)
  tab
}

// The window is wide enough for the whole yard, so the camera doesn't follow the kid.
pub fn pixel_of(tab: BrowserTab, point: Vector) -> Vector {
  box = tab.bounding_box(css("#yard"))
  Camera(xy(box.width, box.height), 0.0).to_pixel(point)
}

pub fn color_in_yard(tab: BrowserTab, point: Vector) -> (Int, Int, Int) {
  pixel = pixel_of(tab, point)
  color = tab.color_at(css("#yard"), pixel.x, pixel.y)
  (color.r, color.g, color.b)
}

pub fn point_in_yard(tab: BrowserTab, point: Vector) {
  pixel = pixel_of(tab, point)
  tab.point_at(css("#yard"), pixel.x, pixel.y)
}

pub fn tap_yard(tab: BrowserTab, point: Vector) {
  point_in_yard(tab, point)
  tab.pointer_down()
  tab.pointer_up()
}

// Presses in the middle of the yard, and drags this many pixels without letting go.
pub fn pull(tab: BrowserTab, x: F64, y: F64) {
  tab.point_at(css("#yard"), 600.0, 300.0)
  tab.pointer_down()
  tab.point_at(css("#yard"), 600.0 + x, 300.0 + y)
}

// A feeble throw that goes away from the tree, and lands by the left house.
pub fn lob_aside(tab: BrowserTab) {
  pull(tab, 6.0, 20.0)
  tab.pointer_up()
}

// Where the tray says that the left shoe, right shoe, ball, rake and lunchbox are.
pub fn places(tab: BrowserTab) -> Text { tab.texts(css(".place")).join(", ") }

pub fn chosen(tab: BrowserTab) -> List<Text> { tab.texts(css(".slot[aria-pressed=true] strong")) }

pub fn throws(tab: BrowserTab) -> Text { tab.texts(css("#throws")).join("") }

pub fn says_still_air(tab: BrowserTab) -> Bool { tab.texts(css("header p")).has("still air") }

pub fn has_portrait(tab: BrowserTab) -> Bool { tab.count(css("#portrait")) == 1 }

// Whether her yellow raincoat is at this distance from the trunk.
pub fn is_kid_at(tab: BrowserTab, x: F64) -> Bool {
  color_in_yard(tab, xy(x, -82.0)) == (255, 201, 51)
}

pub fn remark(tab: BrowserTab) -> Text { tab.texts(css(".remark")).join("") }

// Throws by a drag, at `lean` degrees from straight up and a percentage of full `power`.
pub fn throw(tab: BrowserTab, lean: F64, power: F64) {
  drag = leaning(lean.to_radians()) * power * -2.0
  pull(tab, drag.x, drag.y)
  tab.pointer_up()
}

// These two were found by a search, and only work at the start of the first tree.
pub fn win_first_tree(tab: BrowserTab) {
  tab.click(css("#lunchbox"))
  throw(tab, 15.0, 88.0)
}

pub fn lose_first_tree(tab: BrowserTab) {
  for lean in [44.0, 44.0, 38.0, 23.0] {
    throw(tab, lean, 80.0)
    wait(3s)
  }
}

pub fn portrait(tab: BrowserTab) -> Text? { tab.attribute(css("#portrait"), "aria-label") }

pub fn wait_for_portrait(tab: BrowserTab) { expect becomes_true(30s, () => has_portrait(tab)) }

// Presses Save in the open portrait, and gives the file.
pub fn saved_portrait(tab: BrowserTab) -> List<u8> {
  before = tab.downloads().size
  tab.click("Save")
  expect becomes_true(5s, () => tab.downloads().size > before)
  tab.downloads()[before].body
}

pub fn is_replaying(tab: BrowserTab) -> Bool { tab.texts(css("hgroup #replay")) == ["Replay"] }

pub fn is_paused(tab: BrowserTab) -> Bool { tab.attribute("Pause", "aria-pressed") == "true" }

// The colors at points all over the yard, to see whether anything has moved.
pub fn yard_colors(tab: BrowserTab) -> List<(Int, Int, Int)> {
  List.filled_by(40, index => color_in_yard(tab, xy(F64(index * 23 - 460), F64(index % 8 * -90))))
}

// Wastes all but one of its throws on lobs that come straight back to her.
pub fn win_first_tree_in(tab: BrowserTab, count: Int) {
  for _ in 1..count {
    tab.click(css("#lunchbox"))
    throw(tab, 0.0, 10.0)
    wait(1500ms)
  }

  win_first_tree(tab)
  expect becomes_true(15s, () => remark(tab) == "Everything is back, and both shoes are on.")
  expect throws(tab) == count.with_noun("throw", "throws")
}

// Every frame has to be drawn, so this is quicker in a tiny window.
pub fn stand_for(tab: BrowserTab, time: Duration) {
  tab.resize(60, 160)
  wait(time)
  tab.resize(1200, 800)
}

pub fn cleared(tab: BrowserTab) -> Text { tab.texts(css("#cleared")).join("") }

// All that's written on a tree's place in the album.
pub fn leaf(tab: BrowserTab, tree: Int) -> Text {
  tab.texts(css("#leaf-{tree} :is(h3, p, button)")).join(", ")
}

// Everything that the browser has stored.
pub fn storage_of(tab: BrowserTab) -> List<(Text, Text?)> {
  tab.stored_keys(:local).map(key => (key, tab.stored(:local, key)))
}

pub fn has_album(tab: BrowserTab) -> Bool { tab.is_visible("Close the album") }

pub const right_shoe_thrown = "in the tree, in flight, in hand, in hand, in hand"

// Wins the first tree, goes on to the second, and leaves the right shoe in the air there.
pub fn throw_on_second_tree() -> BrowserTab {
  tab = open_game()
  win_first_tree(tab)
  wait_for_portrait(tab)
  tab.click("Next tree")
  wait(200ms)
  throw(tab, -5.0, 100.0)
  wait(300ms)
  tab
}
