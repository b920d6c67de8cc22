// The few shapes that the whole picture is made of.
import browser
import math { tau }

import ../rules/vector { Vector }

pub const ink = "#35283a"
pub const paper = "#fffaf0"
pub const lettering = "Georgia, 'Liberation Serif', serif"

pub data Pen { context: CanvasRenderingContext2D }

// Draws with the origin moved to `at`, turned by `angle` and scaled by `scale`.
pub fn Pen.at(self, at: Vector, draw: fn(), angle: F64 = 0.0, scale: F64 = 1.0) {
  @context.save()
  @context.translate(at.x, at.y)
  @context.rotate(angle)
  @context.scale(scale, scale)
  draw()
  @context.restore()
}

pub fn Pen.faded(self, opacity: F64, draw: fn()) {
  @context.save()
  @context.global_alpha = @context.global_alpha * opacity.clamp(0.0, 1.0)
  draw()
  @context.restore()
}

// Fills everything that `trace` adds to the path, all at once.
pub fn Pen.fill(self, color: Str, trace: fn()) {
  @context.begin_path()
  trace()
  @context.fill_style = color
  @context.fill()
}

pub fn Pen.stroke(self, color: Str, width: F64, trace: fn()) {
  @context.begin_path()
  trace()
  @outline(color, width)
}

// Draws a line round whatever was drawn last.
pub fn Pen.outline(self, color: Str, width: F64) {
  @context.stroke_style = color
  @context.line_width = width
  @context.line_cap = :round
  @context.line_join = :round
  @context.stroke()
}

pub fn Pen.trace_oval(self, center: Vector, across: F64, down: F64, angle: F64 = 0.0) {
  @context.move_to(center.x + across * angle.cos(), center.y + across * angle.sin())
  @context.ellipse(center.x, center.y, across, down, angle, 0, tau)
}

pub fn Pen.trace_line(self, points: [Vector]) {
  for index, point in points {
    if index == 0 { @context.move_to(point.x, point.y) } else { @context.line_to(point.x, point.y) }
  }
}

pub fn Pen.trace_curve(self, from: Vector, pull: Vector, to: Vector) {
  @context.move_to(from.x, from.y)
  @context.quadratic_curve_to(pull.x, pull.y, to.x, to.y)
}

pub fn Pen.disc(self, color: Str, center: Vector, radius: F64) {
  @oval(color, center, radius, radius)
}

pub fn Pen.oval(self, color: Str, center: Vector, across: F64, down: F64, angle: F64 = 0.0) {
  @fill(color, () => @trace_oval(center, across, down, angle: angle))
}

pub fn Pen.box(self, color: Str, corner: Vector, size: Vector, rounding: F64 = 0.0) {
  @fill(color, () => @context.round_rect(corner.x, corner.y, size.x, size.y, rounding))
}

pub fn Pen.shape(self, color: Str, points: [Vector]) {
  @fill(color, () => {
    @trace_line(points)
    @context.close_path()
  })
}

pub fn Pen.line(self, color: Str, width: F64, points: [Vector]) {
  @stroke(color, width, () => @trace_line(points))
}

pub fn Pen.curve(self, color: Str, width: F64, from: Vector, pull: Vector, to: Vector) {
  @stroke(color, width, () => @trace_curve(from, pull, to))
}

// A number from 0 to 1 that looks random, and is always the same for the same arguments.
pub fn scatter(index: Int, salt: Int) -> F64 {
  ((F64(index) * 12.9898 + F64(salt) * 78.233).sin() * 43758.5453).floor_mod(1.0)
}
