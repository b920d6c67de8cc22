// The picture that a round ends with, mounted and labeled as it would be in a gallery.
import browser

import ../rules/round { Round }
import ../rules/vector { Vector, xy }
import ./camera { Camera }
import ./effects { Effects }
import ./pen { Pen, ink, lettering, paper }
import ./scene { paint_scene }

pub const portrait_size = xy(1500.0, 1280.0)
pub const thumbnail_size = xy(400.0, 300.0)
const margin = 44.0
const picture_size = xy(portrait_size.x - 2.0 * margin, 1062.0)

pub fn paint_portrait(pen: Pen, round: Round, title: Str, label: Str) {
  pen.box(paper, Vector {}, portrait_size)
  pen.at(xy(margin, margin), () => {
    pen.box(ink, Vector {}, picture_size)
    pen.context.clip()
    paint_picture(pen, round, picture_size)
  })

  // Otherwise the browser shapes the letters to suit the screen, and two portraits of one round
  // would differ.
  pen.context.text_rendering = :geometric_precision
  pen.context.fill_style = ink
  pen.context.text_align = :center
  width = picture_size.x
  pen.context.font = "italic 700 60px {lettering}"
  pen.context.fill_text(title, portrait_size.x / 2.0, 1186, max_width: width)
  pen.context.font = "36px {lettering}"
  pen.context.fill_text(label, portrait_size.x / 2.0, 1242, max_width: width)
}

pub fn paint_thumbnail(pen: Pen, round: Round) { paint_picture(pen, round, thumbnail_size) }

fn paint_picture(pen: Pen, round: Round, size: Vector) {
  dusk = if round.outcome() == :decorated { 1.0 } else { 0.0 }

  // This moment has her at the top of a jump, if she's jumping.
  paint_scene(pen, Camera(size, 0.0), round, Effects(), 0.26, dusk: dusk)
}
