// Reads back what the page says, what it has open and what it has stored.
import test_tabs { BrowserTab, becomes_true, css, role }

// The sign and the tools.

pub fn tree_on_sign(tab: BrowserTab) -> Text { tab.texts(css("#tree")).join("") }
pub fn throws(tab: BrowserTab) -> Text { tab.texts(css("#throws")).join("") }
pub fn best(tab: BrowserTab) -> List<Text> { tab.texts(css("#best")) }
pub fn says_still_air(tab: BrowserTab) -> Bool { tab.texts(css("header p")).has("still air") }
pub fn is_replaying(tab: BrowserTab) -> Bool { tab.texts(css("hgroup #replay")) == ["Replay"] }

pub fn is_on(tab: BrowserTab, tree: Int, count: Int) -> Bool {
  tree_on_sign(tab).starts_with("No. {tree},") and throws(tab) == count.with_noun("throw", "throws")
}

// My own round is on this tree, with this many throws, and nothing is open over it.
pub fn is_playing(tab: BrowserTab, tree: Int, count: Int) -> Bool {
  not is_replaying(tab) and not has_dialog(tab) and is_on(tab, tree, count)
}

pub fn is_paused(tab: BrowserTab) -> Bool { is_pressed(tab, "Pause") }
pub fn is_muted(tab: BrowserTab) -> Bool { is_pressed(tab, "Mute") }

fn is_pressed(tab: BrowserTab, button: Str) -> Bool {
  state = tab.attribute(button, "aria-pressed")
  expect state == "true" or state == "false"
  state == "true"
}

// The narrator and the tray.

pub fn remark(tab: BrowserTab) -> Text { tab.texts(css(".remark")).join("") }

pub fn wait_for_win(tab: BrowserTab) {
  expect becomes_true(15s, () => remark(tab) == "Everything is back, and both shoes are on.")
}

// Where the tray says that the left shoe, right shoe, ball, rake and lunchbox are.
pub fn places(tab: BrowserTab) -> Text { tab.texts(css(".place")).join(", ") }

pub const untouched = "in the tree, in hand, in hand, in hand, in hand"
pub const right_shoe_thrown = "in the tree, in flight, in hand, in hand, in hand"

pub fn chosen(tab: BrowserTab) -> List<Text> { tab.texts(css(".slot[aria-pressed=true] strong")) }

// The dialogs.

pub const breeze_box = role(:checkbox, "Breeze")

pub fn has_dialog(tab: BrowserTab) -> Bool { tab.count(css("dialog")) > 0 }
pub fn has_help(tab: BrowserTab) -> Bool { tab.is_visible("Back to the tree") }
pub fn has_album(tab: BrowserTab) -> Bool { tab.is_visible("Close the album") }
pub fn has_portrait(tab: BrowserTab) -> Bool { tab.count(css("#portrait")) == 1 }

pub fn wait_for_portrait(tab: BrowserTab, within: Duration = 30s) {
  expect becomes_true(within, () => has_portrait(tab))
}

pub fn portrait(tab: BrowserTab) -> Text? { tab.attribute(css("#portrait"), "aria-label") }

// Presses Save in the open portrait, and gives the file.
pub fn saved_portrait(tab: BrowserTab) -> List<u8> {
  before = tab.downloads().size
  tab.click("Save")
  expect becomes_true(5s, () => tab.downloads().size > before)
  tab.downloads()[before].body
}

pub fn cleared(tab: BrowserTab) -> Text { tab.texts(css("#cleared")).join("") }

// All that's written on a tree's place in the album.
pub fn leaf(tab: BrowserTab, tree: Int) -> Text {
  tab.texts(css("#leaf-{tree} :is(h3, p, button)")).join(", ")
}

// The storage.

// Everything that the browser has stored.
pub fn storage_of(tab: BrowserTab) -> List<(Text, Text?)> {
  tab.stored_keys(:local).map(key => (key, tab.stored(:local, key)))
}
