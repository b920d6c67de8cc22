import test_tabs { BoundingBox, BrowserTab, css, open_blank_tab, wait }

import ./paint/camera { Camera }
import ./rules/aim { Aim }
import ./rules/codes { loss_code }
import ./rules/players { throw_in_turn }
import ./rules/round { Round }
import ./testing/gestures { lob_aside, throw }
import ./testing/pixels { color_in_yard, expect_on_screen, phones }
import ./testing/reading { breeze_box, has_album, places, throws, tree_on_sign, untouched }
import ./testing/tabs { open_game }

with test_tabs

test "the address names the tree, and the arrows and Back move between trees" {
  tab = open_game(address: "/?tree=3")
  expect tree_on_sign(tab) == "No. 3, The Golden Maple"
  lob_aside(tab)
  tab.click("Skip to the next tree")
  wait(200ms)
  expect tree_on_sign(tab) == "No. 4, The Winter Birch" and tab.address() == "/?tree=4"
  expect places(tab) == untouched and throws(tab) == "0 throws"

  // There's snow on the lawn.
  expect color_in_yard(tab, xy(400.0, -18.0)) == (243, 246, 251)
  tab.back()
  tab.click("Previous tree")
  expect tree_on_sign(tab) == "No. 2, The Old Oak"
}

test "an address that names no tree gets the first, which has none before it" {
  tab = open_game(address: "/?tree=banana")
  expect tree_on_sign(tab) == "No. 1, The Apple Tree" and not tab.is_visible("Previous tree")
}

test "starting over in the middle of a throw puts everything back" {
  tab = open_game(address: "/?tree=2")
  lob_aside(tab)
  tab.click("Start over")
  wait(2s)
  expect places(tab) == untouched
    and throws(tab) == "0 throws"
    and tree_on_sign(tab) == "No. 2, The Old Oak"
}

// A touch screen's buttons are a little taller.
fn open_on_device(address: Str, is_touch: Bool = true) -> BrowserTab {
  tab = open_blank_tab()
  if is_touch { tab.add_touch_screen() }
  tab.set_frame_rate(10)
  tab.visit(address)
  tab
}

fn tap_spot(tab: BrowserTab, spot: BoundingBox) {
  tab.finger_down(css("main"), spot.x + spot.width / 2.0, spot.y + spot.height / 2.0)
  tab.finger_up()
  wait(600ms)
}

test "on a phone, tapping one spot goes on from tree to tree, and the album's spot opens it" {
  tab = open_on_device("/")
  tab.resize(390, 700)
  (next, album) = (tab.bounding_box("Skip to the next tree"), tab.bounding_box("Album"))
  for _ in 0..4 { tap_spot(tab, next) }
  expect tree_on_sign(tab) == "No. 5, The Apple Tree"
  tap_spot(tab, album)
  expect has_album(tab)
}

test "the help's button is all on the screen of a short phone that's held sideways" {
  (width, height) = each((740, 280), (568, 260))
  tab = open_on_device("/?tree=2")
  tab.resize(width, height)
  expect_on_screen(tab, "[aria-label='How to play']", width, height)
}

test "the sign and the help fit a phone, held either way" {
  set_time_limit(2m)
  tab = open_game("/?tree=999")
  tab.store(:local, "records", `{"fewest":[[999,16]]}`)
  tab.press("b")
  for (width, height) in phones {
    tab.resize(width, height)
    sign = tab.bounding_box(css("hgroup"))
    expect tab.is_visible("still air") and not tab.overflows_horizontally(css("hgroup"))
    expect not sign.overlaps(tab.bounding_box(css(".tools")))
    expect not sign.overlaps(tab.bounding_box(css(".dock")))

    tab.press("?")
    wait(300ms)
    for part in ["html", ".help"] { expect not tab.overflows_horizontally(css(part)) }
    expect_on_screen(tab, "hgroup, .tools > *, .help", width, height)

    for _ in 0..2 { tab.click(breeze_box) }
    tab.click("Back to the tree")
  }
}

fn windows() -> List<(Int, Int)> {
  var sizes: List<(Int, Int)> = [(320, 480), (320, 568), (349, 640), (350, 640), (390, 700)]
  for width in [480, 568, 740, 821, 1200] {
    for height in [260, 280, 309, 310, 520, 560, 800] { sizes.push((width, height)) }
  }

  sizes
}

test "in any window, each tool keeps its spot and its size, and is in sight and clear of the rest" {
  set_time_limit(3m)
  is_touch = each(false, true)
  var spots = Map<(Int, Int, Text), BoundingBox>()

  // The first tree has one arrow, the last has the widest sign, and a replay has tools of its own.
  for address in ["/", "/?tree=2", "/?tree=999", "/#replay={loss_code}"] {
    tab = open_on_device(address, is_touch: is_touch)
    names = List.filled_by(tab.count(css(".tools > *")), at => {
      tab.name_of(css(".tools > :nth-child({at + 1})"))
    })

    for (width, height) in windows() {
      tab.resize(width, height)
      expect_on_screen(tab, ".tools > *", width, height)
      boxes = tab.bounding_boxes(css("header hgroup, .tools > *, .dock"))
      for at, name in names {
        box = boxes[at + 1]
        expect box == spots.get_or_insert((width, height, name), box)
        expect box.width >= 40.0 and box.height >= if is_touch { 44.0 } else { 40.0 }
        expect boxes.count(other => other.overlaps(box)) == 1
      }
    }

    tab.close()
  }
}

// Whether the sign or the tools lie over the middle of something that's stuck, and are solid.
fn hides_anything(tab: BrowserTab, round: Round) -> Bool {
  solid = css("header > :not(.faint)")
  if tab.count(solid) == 0 { return false }
  yard = tab.bounding_box(css("#yard"))
  camera = Camera(xy(yard.width, yard.height), round.kid.x)
  covers = tab.bounding_boxes(solid)
  round.items.any(item => {
    at = camera.to_pixel(item.body.position)
    middle = BoundingBox { x: yard.x + at.x, y: yard.y + at.y, width: 1.0, height: 1.0 }
    item.is_in_tree() and covers.any(cover => cover.overlaps(middle))
  })
}

test "the sign doesn't hide the first shoe on a small phone" {
  (number, width, height) = each((19, 375, 553), (14, 568, 320))
  tab = open_game("/?tree={number}")
  tab.resize(width, height)
  wait(200ms)
  expect not hides_anything(tab, Round(number))
}

test "nothing that's stuck is hidden, in a window of any shape" {
  set_time_limit(3m)

  // This leaves the shoe high on the left, and the lunchbox high on the right.
  round = throw_in_turn(19, [(:lunchbox, Aim { lean: 28, power: 95 })])
  tab = open_game("/?tree=19")
  tab.click(css("#lunchbox"))
  throw(tab, 28.0, 95.0)
  wait(4s)
  expect places(tab) == "in the tree, in hand, in hand, in hand, in the tree"

  var faded = Set<Text>()
  for width in [320, 375, 480, 568, 700, 830] {
    for height in [320, 480, 553, 640, 800] {
      tab.resize(width, height)
      wait(200ms)
      expect not hides_anything(tab, round)
      for part in ["hgroup", ".tools"] {
        if tab.count(css("{part}.faint")) == 1 { faded.add(part) }
      }
    }
  }

  // Each was in the way somewhere, and both are solid when they aren't.
  tab.resize(1200, 800)
  wait(200ms)
  expect faded.size == 2 and tab.count(css(".faint")) == 0
}
