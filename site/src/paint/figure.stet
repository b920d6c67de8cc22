// The kid, in her raincoat and socks. She's drawn facing right about her feet, and then mirrored.
import browser
import math { pi }

import ../rules/round { Round }
import ../rules/things { Thing }
import ../rules/vector { Vector, xy }
import ./belongings { paint_sneaker, paint_thing, shoe_red }
import ./pen { Pen, ink, paper }

const coat = "#ffc933"
const skin = "#c98d62"
const hair = "#3d2a26"
const head = xy(1.0, -110.0)

// Where each thing is tucked while she's holding it but isn't about to throw it.
table tucked(thing: Thing) -> (Vector, F64) {
  :left_shoe  => (xy(5.0, -60.0), 1.3)
  :right_shoe => (xy(-8.0, -58.0), 1.5)
  :ball       => (xy(27.0, -66.0), 0.0)
  :rake       => (xy(10.0, -84.0), 0.62)
  :lunchbox   => (xy(33.0, -22.0), 0.0)
}

pub fn paint_kid(pen: Pen, round: Round, seconds: F64) {
  kid = round.kid
  has_won = round.outcome() == :recovered
  gaze = (interest(round) - xy(kid.x, head.y)).unit()
  facing = if kid.is_running() { kid.velocity.sign() } else { 1.0.copysign(gaze.x) }
  stride = if kid.is_running() { (seconds * 20.0).sin() } else { 0.0 }
  hop = if has_won { 30.0 * (seconds * 6.0).sin().abs() } else { 5.0 * stride.abs() }

  pen.at(xy(kid.x, -hop), () => {
    pen.context.scale(facing, 1)
    paint_tucked(pen, round, :rake)
    paint_leg(pen, -8.0, stride, has_won)
    paint_leg(pen, 8.0, -stride, has_won)
    paint_coat(pen)
    paint_head(pen, xy(gaze.x.abs(), gaze.y), round)
    paint_armful(pen, round)
    paint_throwing_arm(pen, round)
  })
}

// She watches whatever is flying, or else whatever is stuck.
fn interest(round: Round) -> Vector {
  watched = round.items.first_where(item => item.is_in_flight())
    else round.items.first_where(item => item.is_in_tree())
    else return xy(0.0, head.y - 40.0)
  watched.body.position
}

fn paint_leg(pen: Pen, hip: F64, swing: F64, is_shod: Bool) {
  pen.at(xy(hip, -42.0), angle: swing * 0.75, () => {
    pen.line(ink, 12.5, [Vector {}, xy(0.0, 36.0), xy(8.0, 36.0)])
    pen.outline(paper, 8.5)
    pen.line(skin, 8.5, [Vector {}, xy(0.0, 11.0)])
    for y in [19.0, 26.0] { pen.box(shoe_red, xy(-4.2, y), xy(8.4, 3.5)) }
    if is_shod { pen.at(xy(5.0, 32.0), scale: 0.52, () => paint_sneaker(pen)) }
  })
}

fn paint_coat(pen: Pen) {
  pen.fill(coat, () => {
    pen.trace_curve(xy(-25.0, -37.0), xy(-21.0, -92.0), xy(0.0, -92.0))
    pen.context.quadratic_curve_to(21, -92, 25, -37)
    pen.context.quadratic_curve_to(0, -31, -25, -37)
  })

  pen.outline(ink, 2.4)
  for y in [-74.0, -61.0, -48.0] { pen.disc(ink, xy(7.0, y), 1.8) }
}

fn paint_head(pen: Pen, gaze: Vector, round: Round) {
  for side in [-1.0, 1.0] { pen.disc(hair, head + xy(side * 21.0, -13.0), 10.5) }
  pen.disc(skin, head, 21.0)
  pen.outline(ink, 2.4)
  pen.fill(hair, () => {
    pen.context.arc(head.x, head.y, 22, pi * 0.88, pi * 1.88)
    pen.context.quadratic_curve_to(head.x - 6.0, head.y - 20.0, head.x - 17.0, head.y + 6.0)
  })

  face = head + xy(2.0, 1.0) + gaze * 3.0
  for x in [-6.0, 7.0] {
    pen.oval(paper, face + xy(x, 0.0), 4.2, 4.8)
    pen.disc(ink, face + xy(x, 0.0) + gaze * 1.8, 2.6)
  }

  // Her smile sinks with each thing that's stuck.
  smile = 7.0 - 2.6 * F64(round.items.count(item => item.is_in_tree()))
  pen.curve(ink, 2.0, face + xy(-4.0, 11.0), face + xy(1.0, 11.0 + smile), face + xy(6.0, 11.0))
}

fn paint_armful(pen: Pen, round: Round) {
  if round.outcome() != :recovered {
    paint_tucked(pen, round, :left_shoe)
    paint_tucked(pen, round, :right_shoe)
  }

  paint_tucked(pen, round, :ball)
  paint_tucked(pen, round, :lunchbox)
  paint_arm(pen, xy(13.0, -80.0), xy(30.0, -72.0), xy(33.0, -50.0))
}

fn paint_tucked(pen: Pen, round: Round, thing: Thing) {
  is_ready = round.can_throw() and round.chosen == thing
  if is_ready or not round.item(thing).is_in_hand() { return }
  (at, angle) = tucked(thing)
  pen.at(at, angle: angle, scale: 0.75, () => paint_thing(pen, thing, false))
}

fn paint_throwing_arm(pen: Pen, round: Round) {
  shoulder = xy(-13.0, -80.0)
  if round.can_throw() {
    held = xy(0.0, round.kid.hand().y)
    tilt = if round.chosen == :rake { 1.15 } else { 0.0 }
    pen.at(held, angle: tilt, () => paint_thing(pen, round.chosen, false))
    grasp = held + xy(-14.0, round.chosen.radius - 4.0)
    paint_arm(pen, shoulder, xy(-46.0, -104.0), grasp)
  } else if round.outcome() == :recovered {
    paint_arm(pen, shoulder, xy(-36.0, -92.0), xy(-42.0, -124.0))
  } else {
    paint_arm(pen, shoulder, xy(-28.0, -70.0), xy(-29.0, -48.0))
  }
}

fn paint_arm(pen: Pen, shoulder: Vector, elbow: Vector, hand: Vector) {
  pen.curve(ink, 13.0, shoulder, elbow, hand)
  pen.outline(coat, 8.6)
  pen.disc(skin, hand, 6.0)
  pen.outline(ink, 2.0)
}
