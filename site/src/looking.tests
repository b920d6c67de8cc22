// Helpers for the page's tests.
import test_tabs { BrowserTab, css, open_tab, wait }

import ./paint/camera { Camera }
import ./rules/vector { Vector, xy }

// Ten frames a second keeps a long test quick, and the game still runs at its full speed.
pub fn open_game(address: Str = "/") -> BrowserTab {
  tab = open_tab(address)
  tab.resize(1200, 800)
  tab.set_frame_rate(10)
  wait(200ms)
  tab
}

// The window is wide enough for the whole yard, so the camera doesn't follow the kid.
pub fn pixel_of(tab: BrowserTab, point: Vector) -> Vector {
  box = tab.bounding_box(css("#yard"))
  Camera(xy(box.width, box.height), 0.0).to_pixel(point)
}

pub fn color_in_yard(tab: BrowserTab, point: Vector) -> (Int, Int, Int) {
  pixel = pixel_of(tab, point)
  color = tab.color_at(css("#yard"), pixel.x, pixel.y)
  (color.r, color.g, color.b)
}
