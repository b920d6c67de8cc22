// Whether each thing that's in the tree can be made out, in the yard and in the portrait.
import test_tabs { BrowserTab, css, wait }

import ../rules/aim { Aim }
import ../rules/body { Body }
import ../rules/codes { read_code }
import ../rules/events { Event }
import ../rules/players { crowded_loss, each_pile_up, run_for, throw_in_turn }
import ../rules/reel { rehearse }
import ../rules/species { TreeNumber }
import ../rules/things { Thing }
import ../rules/vector { Vector }
import ../testing/gestures { throw }
import ../testing/pixels { Color, color_in_yard, color_on_canvas, colors_of, rake_purple }
import ../testing/reading { places, wait_for_portrait }
import ../testing/tabs { open_game }
import ../words { place_name }

with test_tabs

// Points along the rake's handle, or within 18 units of the middle of anything else.
fn points_on(body: Body) -> List<Vector> {
  if body.thing == :rake {
    return List.filled_by(20, index => body.position + body.up() * F64(4 * index - 40))
  }

  grid = List.filled_by(81, index => xy(F64(index % 9 - 4), F64(index / 9 - 4)) * 4.0)
  grid.filter(offset => offset.length() <= 18.0).map(offset => body.position + offset)
}

// Much of a thing is trim and outline, so it's in sight if a fifth of it shows its main color.
// That's twice what the red apple on the lunchbox could add to a hidden shoe.
fn is_in_sight(body: Body, color_at: fn(Vector) -> Color) -> Bool {
  points = points_on(body)
  5 * points.count(point => color_at(point) == colors_of(body.thing)[0]) >= points.size
}

fn expect_all_in_sight(round: Round, color_at: fn(Vector) -> Color) {
  for item in round.items {
    if item.is_in_tree() { expect is_in_sight(item.body, color_at) }
  }
}

fn play(number: TreeNumber, throws: [(Thing, Aim)]) -> BrowserTab {
  tab = open_game("/?tree={number}")
  for (thing, aim) in throws {
    tab.click(css("#{thing.name}"))
    throw(tab, F64(aim.lean), F64(aim.power))
    wait(4s)
  }

  tab
}

test "everything in the tree is in sight after two throws at one spot" {
  set_time_limit(3m)
  (number, throws) = each_pile_up()
  round = throw_in_turn(number, throws)
  tab = play(number, throws)
  expect places(tab) == round.items.map(item => "{place_name(item.place)}").join(", ")
  expect_all_in_sight(round, point => color_in_yard(tab, point))
}

// The picture is 1412 by 1062, inside a margin of 44, on a canvas that's scaled from 1500 across.
fn color_in_portrait(tab: BrowserTab, point: Vector) -> Color {
  scale = tab.bounding_box(css("#portrait")).width / 1500.0
  pixel = (Camera(xy(1412.0, 1062.0), 0.0).to_pixel(point) + xy(44.0, 44.0)) * scale
  color_on_canvas(tab, "portrait", pixel)
}

test "the portrait of a lost round has all five things in sight" {
  set_time_limit(3m)
  var round = throw_in_turn(1, crowded_loss)
  _ = run_for(4, edit round)
  tab = play(1, crowded_loss)
  wait_for_portrait(tab, within: 8s)
  wait(1s)
  for item in round.items {
    expect is_in_sight(item.body, point => color_in_portrait(tab, point))
  }
}

test "the shoe and the rake are both in sight when the rake lodges head down over it" {
  set_time_limit(2m)
  var round = Round(6), events = List<Event>()
  round.set_breeze(false)
  _ = run_for(3, edit round)
  round.choose(:rake)
  round.throw(Aim { lean: 22, power: 96 }, edit events)
  _ = run_for(4, edit round)

  tab = open_game("/?tree=6")
  tab.press("b")
  wait(3s)
  for key in ["4", "right"] + List.filled(13, "up") + ["space"] { tab.press(key) }
  wait(4s)
  expect places(tab) == "in the tree, in hand, in hand, in the tree, in hand"
  expect tab.attribute(css("#left_shoe meter"), "value") == "75"
  expect_all_in_sight(round, point => color_in_yard(tab, point))
}

test "they're both in sight in the breeze too" {
  throws: List<(Thing, Aim)> = [(:rake, Aim { lean: 20, power: 84 })]
  tab = play(49, throws)
  expect places(tab) == "in the tree, in hand, in hand, in the tree, in hand"
  expect_all_in_sight(throw_in_turn(49, throws), point => color_in_yard(tab, point))
}

// Watches a lost round's link to its portrait, in a tiny window since that's quicker.
fn watch_to_portrait(code: Str) -> (BrowserTab, Round) {
  reel = rehearse(read_code(code) else panic("it can be read")) else panic("it's a whole round")
  tab = open_game("/#replay={code}")
  tab.resize(60, 160)
  wait_for_portrait(tab)
  tab.resize(1200, 800)
  wait(1s)
  (tab, reel.ending)
}

test "all five things are in sight in a portrait where the rake's head is over a shoe" {
  set_time_limit(2m)
  (tab, round) = watch_to_portrait(
    "AGGADHA6ABZ6AAZUAB2BYMHMAEZQA5BIZIAJAAJVAB2CQNUAAEZAA5BEHSSAGNAAOQEDRKAGGMAHICGUADQAGM4QAF2CZSAAKJTZBOQ"
  )

  expect (round.number, round.throws, round.outcome()) == (140, 7, some(:decorated))
  expect_all_in_sight(round, point => color_in_portrait(tab, point))
}

// The head is in sight if a third of its bar and tines show purple, which leaves room for a shoe
// to show at the same spot. They're thin, so the color may be a little blended.
fn is_head_in_sight(rake: Body, color_at: fn(Vector) -> Color) -> Bool {
  points = List.filled_by(15, index => xy(F64(index % 5 - 2) * 12.5, -56.0 - F64(index / 5) * 7.0))
  purple = points.count(point => {
    (red, green, blue) = color_at(rake.position + point.turned(rake.angle))
    (red - rake_purple.0).abs() + (green - rake_purple.1).abs() + (blue - rake_purple.2).abs() <= 60
  })

  3 * purple >= points.size
}

// Of 4,850 lost rounds that a search drew, these had the worst overlap of each kind.
const tangles: List<Text> = [
  // The rake's head is on the left shoe, the right shoe, the ball, the lunchbox, and two at once.
  "AESLGDYAGQAHIEGGACWAEMQAOQKMGAFMAIZQA5AZY4AKYARVAB2BRRIA5XNYKGY",
  "AHUAHEYPAA2AA5AKGOWAENIAOQDC3LACGMAHIARQVQBDEADUAQUHUIQDDM",
  "AGEQNBQQAA2AA5AXYEAKYARVAB2BHRIAVQBDGADUCLGQBLACGIAHIEGUACCAIVHL",
  "AH2ALIAQAAZAA5AR3YAKYARUAB2BNXYAVQBDKADUDPNQBLACGMAHIGHDAB242NRM",
  "AGMQLJQQAAZQA5A3HGWAENAAOQLT3LACGIAHIFR3VQBDKADUCIZXB5KD2A",

  // Its handle is across a shoe, the ball, and three things at once.
  "AERMQEAAGUAHIJPEACWAEMYAOQQN2AFMAIZAA5A32YAKYARUAB2B3UQAKWRMHLY",
  "AH2QH2IOAA2AA5BDYYAKYARTAB2CJSAAVQBDKADUD7AABLACGIAHIH6EACCF4MZQ",
  "AG4QFNQQAA2AA5AQ2MAKYARVAB2BBUQAVQBDGADUCPHQBLACGIAHIF6PAAPTXCW7",
]

test "whatever the rake overlaps is in sight, and so are the rake's head and handle" {
  set_time_limit(5m)
  (tab, round) = watch_to_portrait(each(tangles))
  rake = round.item(:rake).body
  tangled = round.items.filter(item => rake.gap(item.body.position) <= 25.0)
  expect tangled.size >= 2
  for item in tangled {
    expect is_in_sight(item.body, point => color_in_portrait(tab, point))
  }

  expect is_head_in_sight(rake, point => color_in_portrait(tab, point))
}
