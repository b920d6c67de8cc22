// What a player does with a pointer or the keys.
import test_tabs { BrowserTab, css }

import ../rules/vector { Vector, leaning }
import ./pixels { pixel_of }

fn point_in_yard(tab: BrowserTab, point: Vector) {
  pixel = pixel_of(tab, point)
  tab.point_at(css("#yard"), pixel.x, pixel.y)
}

pub fn tap_yard(tab: BrowserTab, point: Vector) {
  point_in_yard(tab, point)
  tab.pointer_down()
  tab.pointer_up()
}

// Presses in the middle of the yard, and drags this many pixels without letting go.
pub fn pull(tab: BrowserTab, x: F64, y: F64) {
  tab.point_at(css("#yard"), 600.0, 300.0)
  tab.pointer_down()
  tab.point_at(css("#yard"), 600.0 + x, 300.0 + y)
}

// Throws by a drag, at `lean` degrees from straight up and a percentage of full `power`.
pub fn throw(tab: BrowserTab, lean: F64, power: F64) {
  drag = leaning(lean.to_radians()) * power * -2.0
  pull(tab, drag.x, drag.y)
  tab.pointer_up()
}

// A feeble throw that goes away from the tree, and lands by the left house.
pub fn lob_aside(tab: BrowserTab) {
  pull(tab, 6.0, 20.0)
  tab.pointer_up()
}

pub fn press_times(tab: BrowserTab, key: Str, times: Int) {
  for _ in 0..times { tab.press(key) }
}

pub fn hold(tab: BrowserTab, key: Str, repeats: Int = 5) {
  hold_while(tab, key, () => {}, repeats: repeats)
}

// Holds a key down, and calls `meanwhile` before each time that it repeats.
pub fn hold_while(tab: BrowserTab, key: Str, meanwhile: fn(), repeats: Int = 1) {
  tab.key_down(key)
  for _ in 0..repeats {
    meanwhile()
    tab.key_repeat(key)
  }

  tab.key_up(key)
}
