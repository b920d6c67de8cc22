// Everything behind the tree: the sky, the hills, the fence, the houses and the lawn.
import browser

import ../rules/physics { yard_half_width }
import ../rules/vector { Vector, xy }
import ./camera { Camera }
import ./pen { Pen, paper, scatter }
import ./seasons { Season }

const house_width = 480.0
const house_height = 700.0

// The lawn starts a little above the line that things stand on, which gives it some depth.
const lawn_top = -26.0

pub fn paint_scenery(pen: Pen, camera: Camera, season: Season, seconds: F64) {
  (from, to) = (camera.top_left(), camera.bottom_right())
  sky = pen.context.create_linear_gradient(0, -900, 0, -80)
  sky.add_color_stop(0, season.sky)
  sky.add_color_stop(1, season.horizon)
  pen.context.fill_style = sky
  pen.context.fill_rect(from.x, from.y, to.x - from.x, to.y - from.y)

  paint_clouds(pen, seconds)
  paint_hills(pen, camera, season.far_hills, 215.0, 1.0)
  paint_hills(pen, camera, season.near_hills, 140.0, 3.4)
  paint_fence(pen, camera)
  pen.box(season.grass, xy(from.x, lawn_top), xy(to.x - from.x, to.y - lawn_top))
  paint_house(pen, -1.0, "#e6b597", "#8c5f63")
  paint_house(pen, 1.0, "#b9c6d6", "#5f6885")
  paint_tufts(pen, camera, season)
}

fn paint_clouds(pen: Pen, seconds: F64) {
  pen.fill("rgb(255 255 255 / 0.7)", () => {
    for cloud in 0..10 {
      x = (F64(cloud) * 281.0 + seconds * (5.0 + 6.0 * scatter(cloud, 1))).floor_mod(2800.0)
      at = xy(x - 1400.0, -380.0 - F64(cloud * 7 % 10).powi(2) * 9.0)
      pen.context.round_rect(at.x - 85.0, at.y - 8.0, 170, 34, 17)
      pen.trace_oval(at + xy(-26.0, -6.0), 29.0, 27.0)
      pen.trace_oval(at + xy(20.0, -14.0), 38.0, 36.0)
    }
  })
}

fn paint_hills(pen: Pen, camera: Camera, color: Str, height: F64, phase: F64) {
  (left, right) = (camera.top_left().x, camera.bottom_right().x)
  var points: List<Vector> = [xy(right, 0.0), xy(left, 0.0)]
  for step in 0..=60 {
    x = left + (right - left) * F64(step) / 60.0
    points.push(xy(x, -height + 38.0 * (x / 210.0 + phase).sin() + 12.0 * (x / 83.0).sin()))
  }

  pen.shape(color, points)
}

fn paint_fence(pen: Pen, camera: Camera) {
  first = (camera.top_left().x / 26.0).to_int_clamped(-200, 200) - 1
  last = (camera.bottom_right().x / 26.0).to_int_clamped(-200, 200) + 1
  pen.box("#dccfb6", xy(F64(first) * 26.0, -76.0), xy(F64(last - first) * 26.0, 8.0))
  pen.fill("#f6edd9", () => {
    for picket in first..=last { pen.context.round_rect(F64(picket) * 26.0, -98, 16, 80, 8) }
  })
}

// The corner of each window of the house on one `side` of the yard, which is -1 or 1.
pub fn windows_of(side: F64) -> List<Vector> {
  var corners = List<Vector>()
  for floor in 0..3 {
    for column in 0..3 {
      middle = side * (yard_half_width + 90.0 + 150.0 * F64(column))
      corners.push(xy(middle - window_size.x / 2.0, -200.0 - 215.0 * F64(floor)))
    }
  }

  corners
}

const window_size = xy(76.0, 112.0)

fn paint_house(pen: Pen, side: F64, wall: Str, roof: Str) {
  near = side * yard_half_width
  far = side * (yard_half_width + house_width)
  left = min(near, far)
  pen.box(wall, xy(near + side * 70.0 - 20.0, -house_height - 130.0), xy(40.0, 130.0))
  pen.box(wall, xy(left, -house_height), xy(house_width, house_height))
  pen.shape(roof, [
    xy(near - side * 16.0, -house_height),
    xy(near + side * 45.0, -house_height - 85.0),
    xy(far - side * 45.0, -house_height - 85.0),
    xy(far + side * 16.0, -house_height),
  ])

  pen.fill("rgb(53 40 58 / 0.09)", () => {
    pen.context.rect(left, -house_height, house_width, 14)
    pen.context.rect(left, -42, house_width, 42)
    for brick in 0..34 {
      x = left + scatter(brick, 2) * (house_width - 30.0)
      pen.context.round_rect(x, -64.0 - F64(brick) * 18.0, 30, 10, 2)
    }
  })

  for corner in windows_of(side) { paint_window(pen, corner, "#7d93ad") }
}

pub fn paint_window(pen: Pen, corner: Vector, glass: Str) {
  pen.box(glass, corner, window_size, rounding: 3.0)
  pen.outline(paper, 7.0)
  pen.stroke(paper, 4.0, () => {
    pen.trace_line([corner + xy(38.0, 0.0), corner + xy(38.0, 112.0)])
    pen.trace_line([corner + xy(0.0, 48.0), corner + xy(76.0, 48.0)])
  })

  pen.box(paper, corner + xy(-10.0, 112.0), xy(96.0, 9.0), rounding: 3.0)
}

fn paint_tufts(pen: Pen, camera: Camera, season: Season) {
  depth = camera.bottom_right().y
  pen.stroke(season.tufts, 3.0, () => {
    for tuft in 0..70 {
      at = xy(F64(tuft - 35) * 31.0 + 25.0 * scatter(tuft, 3), 10.0 + scatter(tuft, 4) * depth)
      pen.trace_line([at + xy(-5.0, -8.0), at, at + xy(1.0, -11.0)])
      pen.trace_line([at + xy(3.0, 0.0), at + xy(8.0, -7.0)])
    }
  })
}
