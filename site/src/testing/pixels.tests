// Reads back what's drawn, and where.
import test_tabs { BrowserTab, css }

import ../paint/camera { Camera }
import ../rules/vector { Vector, xy }

// The window is wide enough for the whole yard, so the camera doesn't follow the kid.
pub fn pixel_of(tab: BrowserTab, point: Vector) -> Vector {
  box = tab.bounding_box(css("#yard"))
  Camera(xy(box.width, box.height), 0.0).to_pixel(point)
}

pub fn color_in_yard(tab: BrowserTab, point: Vector) -> (Int, Int, Int) {
  pixel = pixel_of(tab, point)
  color = tab.color_at(css("#yard"), pixel.x, pixel.y)
  (color.r, color.g, color.b)
}

// The colors at points all over the yard, to see whether anything has moved.
pub fn yard_colors(tab: BrowserTab) -> List<(Int, Int, Int)> {
  List.filled_by(40, index => color_in_yard(tab, xy(F64(index * 23 - 460), F64(index % 8 * -90))))
}

// Whether her yellow raincoat is at this distance from the trunk.
pub fn is_kid_at(tab: BrowserTab, x: F64) -> Bool {
  color_in_yard(tab, xy(x, -82.0)) == (255, 201, 51)
}
