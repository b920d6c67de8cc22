import test_tabs { css, open_blank_tab, wait }

import ./rules/things { Thing }
import ./testing/gestures { lob_aside, pull, tap_yard }
import ./testing/pixels { color_in_yard, colors_of, is_kid_at, paper, rake_grip, rake_purple }
import ./testing/reading { chosen, has_album, is_playing, places, remark, throws, untouched }
import ./testing/rounds { drop_aside }
import ./testing/tabs { open_game }
import ./words { title }

with test_tabs

test "a drag throws the chosen thing, which lands and can be fetched and thrown again" {
  tab = open_game()
  expect places(tab) == untouched and chosen(tab) == ["Right shoe"] and throws(tab) == "0 throws"
  tab.click(css("#lunchbox"))
  lob_aside(tab)
  expect places(tab) == "in the tree, in hand, in hand, in hand, in flight"
  expect chosen(tab) == ["Right shoe"] and throws(tab) == "1 throw"
  wait(3s)
  expect places(tab) == "in the tree, in hand, in hand, in hand, on the ground"
  expect remark(tab) == "The lunchbox is on the ground. Pick it to fetch it."

  tab.click(css("#lunchbox"))
  wait(1s)
  expect places(tab) == untouched and chosen(tab) == ["Lunchbox"]
  lob_aside(tab)
  expect throws(tab) == "2 throws"
}

test "the dots show the way that a pull will throw" {
  tab = open_game()

  // Half power straight up is 1000 units a second. After 0.096 seconds that has risen 90 units.
  dot = xy(-330.0, -165.0 - 90.0)
  expect color_in_yard(tab, dot) != paper
  pull(tab, 0.0, 100.0)
  wait(200ms)
  expect color_in_yard(tab, dot) == paper
}

test "a drag that comes back to its start does nothing" {
  tab = open_game()
  pull(tab, -60.0, 90.0)
  tab.point_at(css("#yard"), 602.0, 301.0)
  tab.pointer_up()
  wait(1s)
  expect places(tab) == untouched and is_kid_at(tab, -330.0)
}

test "the album calls off a drag" {
  tab = open_game()
  pull(tab, -60.0, 90.0)
  tab.press_in("Album", "enter")
  expect has_album(tab)
  tab.press("escape")
  tab.pointer_up()
  wait(1s)
  expect is_playing(tab, 1, 0) and places(tab) == untouched and is_kid_at(tab, -330.0)
}

test "a tap on the lawn sends her there, and a tap on the tree doesn't" {
  tab = open_game()
  tap_yard(tab, xy(200.0, -500.0))
  wait(2s)
  expect is_kid_at(tab, -330.0)
  expect remark(tab) == "To throw, press anywhere, drag back, and let go."
  tap_yard(tab, xy(200.0, 10.0))
  wait(2s)
  expect is_kid_at(tab, 200.0) and not is_kid_at(tab, -330.0) and throws(tab) == "0 throws"
}

test "a tap on something that has fallen fetches it" {
  tab = open_game()
  lob_aside(tab)
  wait(3s)
  expect chosen(tab) == ["Ball"]
  tap_yard(tab, xy(-505.0, -20.0))
  wait(1s)
  expect places(tab) == untouched and chosen(tab) == ["Right shoe"]
}

test "a tap on either end of the fallen rake fetches it" {
  tab = open_game()
  rake = drop_aside(tab, :rake)
  (along, color) = each((-65.0, rake_grip), (65.0, rake_purple))
  end = rake.position + rake.up() * along
  expect color_in_yard(tab, end) == color
  tap_yard(tab, end)
  wait(1s)
  expect places(tab) == untouched and chosen(tab) == ["Rake"]
}

test "a tap on the lunchbox picks it, though it's lying on the rake" {
  tab = open_game()
  rake = drop_aside(tab, :rake)
  overlap = xy(drop_aside(tab, :lunchbox).position.x, rake.position.y + 2.0)
  expect rake.gap(overlap) == 0.0
  tap_yard(tab, overlap)
  expect chosen(tab) == ["Lunchbox"]
}

test "a tap wherever a fallen thing is drawn picks that thing" {
  set_time_limit(3m)
  thing = each(Thing.right_shoe, :ball, :rake, :lunchbox)
  tab = open_game()
  middle = drop_aside(tab, thing).position
  grid = List.filled_by(63, index => middle + xy(F64(index % 21 - 10), F64(index / 21 - 1)) * 8.0)
  points = grid.filter(point => colors_of(thing).has(color_in_yard(tab, point)))
  expect points.size >= 3
  for point in points {
    tap_yard(tab, point)
    expect chosen(tab) == [Text(title(thing))]

    // This calls off the fetch.
    tab.press(if thing == :ball { "2" } else { "3" })
    expect chosen(tab) != [Text(title(thing))]
  }
}

test "a second finger doesn't take over a drag, and a canceled touch throws nothing" {
  tab = open_blank_tab()
  tab.add_touch_screen()
  tab.visit("/")
  tab.finger_down(css("#yard"), 300.0, 200.0)
  tab.finger_move(css("#yard"), 250.0, 300.0)
  tab.finger_down(css("#yard"), 500.0, 200.0, finger: 2)
  tab.finger_move(css("#yard"), 500.0, 300.0, finger: 2)
  tab.finger_up(finger: 2)
  expect throws(tab) == "0 throws"
  tab.cancel_touch()
  expect throws(tab) == "0 throws"

  tab.finger_down(css("#yard"), 300.0, 200.0)
  tab.finger_move(css("#yard"), 250.0, 300.0)
  tab.finger_up()
  expect throws(tab) == "1 throw"
}

test "a throw with everything in the air says why nothing happened" {
  tab = open_game()
  for _ in 0..5 { lob_aside(tab) }
  expect places(tab) == "in the tree, in flight, in flight, in flight, in flight"
  expect throws(tab) == "4 throws" and remark(tab) == "You have nothing ready to throw just yet."
}
