// Reads back what's drawn, and where.
import test_tabs { BrowserTab, css }

import ../paint/camera { Camera }
import ../rules/things { Thing }
import ../rules/vector { Vector, xy }

// Red, green and blue. These are written out here, and not taken from the code that paints them.
pub type Color = (Int, Int, Int)

pub const shoe_red = (224, 57, 47)
const ball_blue = (47, 116, 208)
pub const rake_wood = (226, 178, 107)
pub const rake_grip = (138, 79, 192)
pub const rake_purple = (165, 107, 224)
pub const lunchbox_teal = (23, 163, 152)
pub const paper = (255, 250, 240)
const raincoat_yellow = (255, 201, 51)

// A thing's main color comes first.
pub table colors_of(thing: Thing) -> List<Color> {
  :left_shoe or :right_shoe => [shoe_red]
  :ball                     => [ball_blue]
  :rake                     => [rake_wood, rake_grip, rake_purple]
  :lunchbox                 => [lunchbox_teal]
}

pub fn color_on_canvas(tab: BrowserTab, id: Str, pixel: Vector) -> Color {
  color = tab.color_at(css("#{id}"), pixel.x, pixel.y)
  (color.r, color.g, color.b)
}

// The window is wide enough for the whole yard, so the camera doesn't follow the kid.
pub fn pixel_of(tab: BrowserTab, point: Vector) -> Vector {
  box = tab.bounding_box(css("#yard"))
  Camera(xy(box.width, box.height), 0.0).to_pixel(point)
}

pub fn color_in_yard(tab: BrowserTab, point: Vector) -> Color {
  color_on_canvas(tab, "yard", pixel_of(tab, point))
}

// The colors at points all over the yard, to see whether anything has moved.
pub fn yard_colors(tab: BrowserTab) -> List<Color> {
  List.filled_by(40, index => color_in_yard(tab, xy(F64(index * 23 - 460), F64(index % 8 * -90))))
}

// Whether her raincoat is at this distance from the trunk.
pub fn is_kid_at(tab: BrowserTab, x: F64) -> Bool {
  color_in_yard(tab, xy(x, -82.0)) == raincoat_yellow
}

// The windows of a small phone and a larger one, held each way.
pub const phones: List<(Int, Int)> = [(320, 560), (390, 700), (568, 320), (740, 340)]

// Expects all that matches `selector` to be wholly inside a window of this size.
pub fn expect_on_screen(tab: BrowserTab, selector: Str, width: Int, height: Int) {
  for box in tab.bounding_boxes(css(selector)) {
    expect box.x >= 0.0 and box.x + box.width <= F64(width)
    expect box.y >= 0.0 and box.y + box.height <= F64(height)
  }
}
