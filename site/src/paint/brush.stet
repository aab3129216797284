// Watercolor, made of thin layers whose edges wander.
import browser
import math { tau }
import random { Rng }
import ./geometry { Point, mix }
import ./pigments { Pigment }

pub type Pen = CanvasRenderingContext2D

pub fn between(edit rng: Rng, low: F64, high: F64) -> F64 { mix(low, high, rng.float()) }

pub fn box(left: F64, top: F64, right: F64, bottom: F64) -> List<Point> {
  [Point(left, top), Point(right, top), Point(right, bottom), Point(left, bottom)]
}

pub fn follow(pen: Pen, points: [Point]) {
  pen.begin_path()
  for point in points { pen.line_to(point.x, point.y) }
}

pub fn fill(pen: Pen, outline: [Point], color: Str) {
  follow(pen, outline)
  pen.fill_style = color
  pen.fill()
}

pub fn line(pen: Pen, points: [Point], width: F64, color: Str) {
  follow(pen, points)
  load(pen, width, color)
  pen.stroke()
}

// These two take a shape in the notation of an SVG path.
pub fn fill_shape(pen: Pen, shape: Str, color: Str) {
  pen.fill_style = color
  pen.fill(Path2D(shape))
}

pub fn line_shape(pen: Pen, shape: Str, width: F64, color: Str) {
  load(pen, width, color)
  pen.stroke(Path2D(shape))
}

pub fn load(pen: Pen, width: F64, color: Str) {
  pen.line_cap = :round
  pen.line_join = :round
  pen.line_width = width
  pen.stroke_style = color
}

pub fn dot(pen: Pen, center: Point, radius: F64, color: Str) {
  pen.begin_path()
  pen.arc(center.x, center.y, radius, 0, tau)
  pen.fill_style = color
  pen.fill()
}

// Pigment dropped on wet paper, which has no edge.
pub fn glow(pen: Pen, center: Point, radius: F64, pigment: Pigment, opacity: F64) {
  fade = pen.create_radial_gradient(center.x, center.y, 0, center.x, center.y, radius)
  fade.add_color_stop(0, pigment.css(opacity))
  fade.add_color_stop(0.45, pigment.css(opacity * 0.4))
  fade.add_color_stop(1, pigment.css(0.0))
  pen.fill_style = fade
  pen.fill_rect(center.x - radius, center.y - radius, radius * 2.0, radius * 2.0)
}

// Colors that are evenly spaced from `top` down to `bottom`.
pub fn graded(pen: Pen, top: F64, bottom: F64, colors: [Text]) -> CanvasGradient {
  gradient = pen.create_linear_gradient(0, top, 0, bottom)
  for i, color in colors {
    gradient.add_color_stop(F64(i) / F64(colors.size - 1), color)
  }

  gradient
}

// A pool of pigment, which gathers at its rim as it dries. The same `seed` gives the same shape.
pub fn blot(
  pen: Pen,
  center: Point,
  radius: F64,
  seed: F64,
  pigment: Pigment,
  opacity: F64,
  stretch: F64 = 1.0,
) {
  corners = (radius * stretch).to_int_clamped(12, 64)
  pen.begin_path()
  for corner in 0..corners {
    angle = tau * F64(corner) / F64(corners)
    lobes = 0.15 * (2.0 * angle + seed).sin() + 0.11 * (3.0 * angle + seed * 2.3).sin()
    reach = radius * (1.0 + lobes + 0.05 * (7.0 * angle + seed * 4.1).sin())
    pen.line_to(center.x + reach * stretch * angle.cos(), center.y + reach * angle.sin())
  }

  pen.close_path()
  pen.fill_style = pigment.css(opacity)
  pen.fill()
  load(pen, 1.1, pigment.css(opacity * 0.7))
  pen.stroke()
}

// Fills an outline with several thin layers, none of which quite agree about the edge.
pub fn wash(
  pen: Pen,
  edit rng: Rng,
  outline: [Point],
  pigment: Pigment,
  opacity: F64,
  bleed: F64 = 2.0,
) {
  for _ in 0..4 {
    fill(pen, roughened(edit rng, outline, bleed), pigment.css(opacity * 0.5))
    load(pen, 1.0, pigment.css(opacity * 0.25))
    pen.stroke()
  }
}

fn roughened(edit rng: Rng, outline: [Point], bleed: F64) -> List<Point> {
  var points: List<Point> = outline
  for pass in 0..4 {
    wander = bleed * 0.62.powi(pass)
    var finer = List<Point>()
    for i, point in points {
      middle = point.toward(points[(i + 1) % points.size], 0.5)
      finer.push(point)
      finer.push(
        Point(
          middle.x + wander * between(edit rng, -1.0, 1.0),
          middle.y + wander * between(edit rng, -1.0, 1.0),
        )
      )
    }

    points = finer
  }

  points
}
