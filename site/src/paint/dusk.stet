// Evening falls on a lost round, and somebody puts lights on the tree.
import browser
import math { pi }

import ../rules/round { Round }
import ../rules/tree { Spot, Tree }
import ../rules/vector { Vector, leaning, xy }
import ./camera { Camera }
import ./pen { Pen, scatter }
import ./scenery { paint_window, windows_of }

const bulb_colors: List<Text> = ["#ffe27a", "#ff8f8f", "#8fe3ff", "#b6ff9c"]

// Darkens all that has been drawn so far.
fn paint_gloom(pen: Pen, camera: Camera, color: Str) {
  pen.context.global_composite_operation = :multiply
  pen.box(color, camera.top_left(), camera.bottom_right() - camera.top_left())
  pen.context.global_composite_operation = :source_over
}

pub fn paint_evening(pen: Pen, camera: Camera) {
  paint_gloom(pen, camera, "#6c60ae")
  pen.fill("#fff6d8", () => {
    for star in 0..60 {
      size = 1.0 + 1.6 * scatter(star, 3)
      at = xy(1000.0 * scatter(star, 1) - 500.0, -330.0 - 700.0 * scatter(star, 2))
      pen.trace_oval(at, size, size)
    }

    pen.trace_oval(xy(430.0, -715.0), 30.0, 30.0)
  })

  for index, corner in windows_of(-1.0) + windows_of(1.0) {
    if index % 4 != 1 { paint_window(pen, corner, "#ffd77a") }
  }
}

pub fn paint_lights(pen: Pen, camera: Camera, round: Round, seconds: F64) {
  paint_gloom(pen, camera, "#aaa2d2")
  for index, limb in round.tree.limbs {
    if limb.width > 26.0 { continue }
    at = round.tree.position(Spot { limb: index, along: 0.6 })
    color = bulb_colors[index % bulb_colors.size]
    pen.faded(0.3 + 0.12 * (seconds * 3.0 + F64(index)).sin(), () => pen.disc(color, at, 12.0))
    pen.disc(color, at, 4.6)
  }

  for item in round.items { paint_glow(pen, item.body.position, 85.0) }
  paint_star(pen, treetop(round.tree) + xy(0.0, -14.0))
}

fn paint_glow(pen: Pen, at: Vector, radius: F64) {
  glow = pen.context.create_radial_gradient(at.x, at.y, 0, at.x, at.y, radius)
  glow.add_color_stop(0, "rgb(255 240 190 / 0.85)")
  glow.add_color_stop(1, "rgb(255 240 190 / 0)")
  pen.context.fill_style = glow
  pen.context.fill_rect(at.x - radius, at.y - radius, radius * 2.0, radius * 2.0)
}

// The twig's tip that's highest, favoring those near the middle.
fn treetop(tree: Tree) -> Vector {
  var top = Vector {}
  for limb in 0..tree.limbs.size {
    tip = tree.tip(limb)
    if tip.y + tip.x.abs() * 0.4 < top.y + top.x.abs() * 0.4 { top = tip }
  }

  top
}

fn paint_star(pen: Pen, at: Vector) {
  paint_glow(pen, at, 60.0)
  points = List.filled_by(10, point => {
    at + leaning(F64(point) * pi / 5.0) * if point % 2 == 0 { 28.0 } else { 12.0 }
  })

  pen.shape("#ffd84a", points)
}
