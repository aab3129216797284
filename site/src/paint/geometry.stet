// The picture's own units. The start is at x = 0 and the ground at y = 0, so heights are negative.

pub const step_width = 84.0

pub data Point { x: F64, y: F64 }

pub fn Point.new(x: F64, y: F64) -> Point { Point { x, y } }

pub fn Point.toward(self, other: Point, part: F64) -> Point {
  Point(mix(@x, other.x, part), mix(@y, other.y, part))
}

// A stretch of the picture from left to right.
pub data Span { left: F64, right: F64 }

pub fn Span.is_near(self, x: F64, margin: F64) -> Bool { @left - margin < x < @right + margin }

pub fn x_of(step: Int) -> F64 { F64(step) * step_width }

pub fn mix(from: F64, to: F64, part: F64) -> F64 { from + (to - from) * part }

// How far `value` has gone from `from` toward `to`, from 0 to 1.
pub fn progress(value: F64, from: F64, to: F64) -> F64 {
  ((value - from) / (to - from)).clamp(0.0, 1.0)
}

pub fn ease(part: F64) -> F64 { part * part * (3.0 - 2.0 * part) }

pub fn ease_out(part: F64) -> F64 { 1.0 - (1.0 - part).powi(3) }
