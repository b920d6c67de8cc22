// What's shown while a throw is being lined up.
import ../rules/aim { Aim }
import ../rules/vector { Vector }
import ./camera { Camera }
import ./pen { Pen, ink, paper }

// Only the start of the arc is shown, so the rest is left to judgment.
const dots = 9
const seconds_between_dots = 0.032

pub fn paint_aim(pen: Pen, camera: Camera, hand: Vector, aim: Aim) {
  pen.at(camera.origin, scale: camera.scale, () => {
    for dot in 2..2 + dots {
      pen.disc(paper, hand + aim.travel(F64(dot) * seconds_between_dots), 8.0 - F64(dot) * 0.35)
      pen.outline(ink, 2.2)
    }
  })
}

// The band between where a drag began and where it is now, in pixels.
pub fn paint_drag(pen: Pen, from: Vector, to: Vector) {
  pen.faded(0.5, () => {
    pen.line(ink, 3.0, [from, to])
    pen.disc(paper, from, 12.0)
    pen.outline(ink, 2.0)
    pen.disc(ink, to, 6.0)
  })
}
