// The five things. Each is drawn upright about its middle, with its strap ending where the rules
// say that it does.
import browser
import math { pi }

import ../rules/item { Item }
import ../rules/round { Round }
import ../rules/things { Thing }
import ../rules/vector { Vector, xy }
import ./pen { Pen, ink, paper }

pub const shoe_red = "#e0392f"
const edge = 2.4
const rake_wood = "#e2b26b"
const rake_grip = "#8a4fc0"
const rake_purple = "#a56be0"

// The rules keep stuck things apart, except for the rake, which can lodge across any of them. So it
// goes behind them all, and is traced again in front, thinly enough that they show through.
pub fn paint_items(pen: Pen, round: Round) {
  rake = round.item(:rake)
  if rake.is_in_tree() { paint_item(pen, rake) }
  for item in round.items {
    is_painted = item.body.thing == :rake and item.is_in_tree()
    if not item.is_in_hand() and not is_painted { paint_item(pen, item) }
  }

  if rake.is_in_tree() { paint_rake_in_front(pen, round) }
}

// A shoe has too little red to spare, so the tracing leaves its middle alone.
fn paint_rake_in_front(pen: Pen, round: Round) {
  rake = round.item(:rake).body
  pen.context.save()
  for shoe in [Thing.left_shoe, Thing.right_shoe] {
    pen.context.begin_path()
    pen.trace_oval(rake.position, 1000.0, 1000.0)
    pen.trace_oval(round.item(shoe).body.position, 15.0, 15.0)
    pen.context.clip(:evenodd)
  }

  pen.at(rake.position, angle: rake.angle, () => paint_thin_rake(pen))
  pen.context.restore()
}

fn paint_item(pen: Pen, item: Item) {
  is_dangling = item.is_in_flight() or (item.place is :in_tree(hold) and hold.perch is :hook(_))
  body = item.body
  pen.at(body.position, angle: body.angle, () => paint_thing(pen, body.thing, is_dangling))
}

// A shoe's laces are pulled out straight while it's dangling or flying.
pub fn paint_thing(pen: Pen, thing: Thing, is_dangling: Bool) {
  match thing {
    :left_shoe => paint_shoe(pen, -1.0, is_dangling)
    :right_shoe => paint_shoe(pen, 1.0, is_dangling)
    :ball => paint_ball(pen)
    :rake => paint_rake(pen)
    :lunchbox => paint_lunchbox(pen)
  }
}

fn paint_shoe(pen: Pen, toe: F64, is_dangling: Bool) {
  pen.context.save()
  pen.context.scale(toe, 1)
  if is_dangling {
    paint_laces(pen, () => {
      pen.trace_line([xy(2.0, 0.0), xy(0.0, -37.0)])
      pen.trace_oval(xy(0.0, -44.0), 4.5, 7.5)
      pen.trace_curve(xy(0.0, -36.0), xy(9.0, -34.0), xy(11.0, -24.0))
    })
  }

  pen.at(Vector {}, angle: if is_dangling { 0.55 } else { 0.0 }, () => paint_sneaker(pen))
  if not is_dangling {
    paint_laces(pen, () => {
      pen.trace_oval(xy(-3.0, -14.0), 6.0, 3.2, angle: 0.9)
      pen.trace_oval(xy(8.0, -12.0), 6.0, 3.2, angle: -0.5)
    })
  }

  pen.context.restore()
}

fn paint_laces(pen: Pen, trace: fn()) {
  pen.stroke(ink, 4.6, trace)
  pen.outline(paper, 2.2)
}

// Its toe points to the right.
pub fn paint_sneaker(pen: Pen) {
  pen.fill(shoe_red, () => {
    pen.trace_line([xy(-26.0, 13.0), xy(-25.0, -13.0)])
    pen.context.quadratic_curve_to(-13, -6, -2, -14)
    pen.context.quadratic_curve_to(5, -1, 17, 0)
    pen.context.quadratic_curve_to(29, 2, 28, 13)
    pen.context.close_path()
  })

  pen.outline(ink, edge)
  pen.fill(paper, () => {
    pen.trace_curve(xy(17.0, 1.0), xy(28.0, 3.0), xy(27.0, 12.0))
    pen.context.line_to(14, 12)
  })

  pen.disc(paper, xy(-15.0, 2.0), 4.2)
  pen.stroke(paper, 2.2, () => {
    for lace in [xy(-1.0, -7.0), xy(4.0, -2.5), xy(9.5, 0.5)] {
      pen.trace_line([lace, lace + xy(-3.5, 4.0)])
    }
  })

  pen.box(paper, xy(-28.0, 11.0), xy(58.0, 8.5), rounding: 4.0)
  pen.outline(ink, edge)
}

fn paint_ball(pen: Pen) {
  radius = Thing.ball.radius
  pen.disc(paper, Vector {}, radius)
  for panel in 0..3 {
    from = F64(panel) * pi * 2.0 / 3.0
    pen.fill("#2f74d0", () => {
      pen.context.move_to(0, 0)
      pen.context.arc(0, 0, radius, from, from + pi / 3.0)
    })
  }

  pen.disc("#ffcf3f", Vector {}, 6.0)
  pen.outline(ink, 1.6)
  pen.stroke(ink, edge, () => pen.trace_oval(Vector {}, radius, radius))
}

fn paint_rake(pen: Pen) {
  pen.line(ink, 10.0, [xy(0.0, 68.0), xy(0.0, -50.0)])
  pen.outline(rake_wood, 5.4)
  pen.line(rake_grip, 5.4, [xy(0.0, 68.0), xy(0.0, 48.0)])
  pen.stroke(ink, 8.2, () => trace_rake_head(pen))
  pen.outline(rake_purple, 4.0)
}

// This lies within the rake's own colors, so it shows only where something has covered them.
fn paint_thin_rake(pen: Pen) {
  pen.line(rake_wood, 3.6, [xy(0.0, 48.0), xy(0.0, -33.5)])
  pen.line(rake_grip, 3.6, [xy(0.0, 68.0), xy(0.0, 48.0)])
  pen.stroke(rake_purple, 2.8, () => trace_rake_head(pen))
}

fn trace_rake_head(pen: Pen) {
  pen.trace_line([xy(-15.0, -55.0), xy(0.0, -40.0), xy(15.0, -55.0)])
  pen.trace_line([xy(-25.0, -56.0), xy(25.0, -56.0)])
  for tine in -2..=2 {
    pen.trace_line([xy(F64(tine) * 12.5, -56.0), xy(F64(tine) * 12.5, -73.0)])
  }
}

fn paint_lunchbox(pen: Pen) {
  pen.stroke(ink, 7.0, () => pen.context.round_rect(-12, -38, 24, 26, 8))
  pen.outline(paper, 3.0)
  pen.box("#17a398", xy(-28.0, -19.0), xy(56.0, 42.0), rounding: 7.0)
  pen.outline(ink, edge)
  pen.line(ink, 1.8, [xy(-28.0, -7.0), xy(28.0, -7.0)])
  for x in [-20.0, 13.0] {
    pen.box("#ffcf3f", xy(x, -12.0), xy(7.0, 10.0), rounding: 2.0)
    pen.outline(ink, 1.6)
  }

  // It has an apple on its side.
  pen.disc(paper, xy(0.0, 9.0), 9.5)
  pen.oval(shoe_red, xy(0.0, 10.5), 6.0, 5.2)
  pen.line("#3f8650", 2.0, [xy(0.0, 6.0), xy(2.0, 3.0)])
}
