// Reads back what the page says, what it has open and what it has stored.
import test_tabs { BrowserTab, becomes_true, css }

pub fn throws(tab: BrowserTab) -> Text { tab.texts(css("#throws")).join("") }

pub fn says_still_air(tab: BrowserTab) -> Bool { tab.texts(css("header p")).has("still air") }

pub fn is_replaying(tab: BrowserTab) -> Bool { tab.texts(css("hgroup #replay")) == ["Replay"] }

pub fn is_paused(tab: BrowserTab) -> Bool { tab.attribute("Pause", "aria-pressed") == "true" }

pub fn remark(tab: BrowserTab) -> Text { tab.texts(css(".remark")).join("") }

// Where the tray says that the left shoe, right shoe, ball, rake and lunchbox are.
pub fn places(tab: BrowserTab) -> Text { tab.texts(css(".place")).join(", ") }

pub const right_shoe_thrown = "in the tree, in flight, in hand, in hand, in hand"

pub fn chosen(tab: BrowserTab) -> List<Text> { tab.texts(css(".slot[aria-pressed=true] strong")) }

pub fn has_portrait(tab: BrowserTab) -> Bool { tab.count(css("#portrait")) == 1 }

pub fn portrait(tab: BrowserTab) -> Text? { tab.attribute(css("#portrait"), "aria-label") }

pub fn wait_for_portrait(tab: BrowserTab) { expect becomes_true(30s, () => has_portrait(tab)) }

// Presses Save in the open portrait, and gives the file.
pub fn saved_portrait(tab: BrowserTab) -> List<u8> {
  before = tab.downloads().size
  tab.click("Save")
  expect becomes_true(5s, () => tab.downloads().size > before)
  tab.downloads()[before].body
}

pub fn has_album(tab: BrowserTab) -> Bool { tab.is_visible("Close the album") }

pub fn cleared(tab: BrowserTab) -> Text { tab.texts(css("#cleared")).join("") }

// All that's written on a tree's place in the album.
pub fn leaf(tab: BrowserTab, tree: Int) -> Text {
  tab.texts(css("#leaf-{tree} :is(h3, p, button)")).join(", ")
}

// Everything that the browser has stored.
pub fn storage_of(tab: BrowserTab) -> List<(Text, Text?)> {
  tab.stored_keys(:local).map(key => (key, tab.stored(:local, key)))
}
