// What part of the market the window shows.
import ./geometry { Point, Span, mix, step_width, x_of }

// How much of the picture, from the ground up, a wide window shows.
const scene_height = 620.0

// A row of a folded crossing reaches from the top of the gate to a little below the ground.
pub const row_top = -468.0
const row_bottom = 32.0

// The pixels that the rows leave for the heading.
const heading_height = 64.0

// The window, in CSS pixels.
pub data Frame { width: F64, height: F64 }

// A short window has the words beside the controls, if it's wide enough for both. style.css has
// these two numbers too, and has to match.
pub fn Frame.has_low_footer(self) -> Bool { @height < 520.0 and @width >= 440.0 }

// The room that's left below the ground for the controls.
pub fn Frame.footer(self) -> F64 {
  if @has_low_footer() { 104.0 } else { 196.0 }
}

pub fn Frame.ground(self) -> F64 { max(@height - @footer(), 1.0) }

pub fn Frame.closest_zoom(self) -> F64 {
  min(@ground() / scene_height, @width / (6.0 * step_width))
}

// `x` is the place that's in the middle of the window, and `rise` lifts the ground by that many
// pixels.
pub data Camera { x: F64, zoom: F64, rise: F64 = 0.0 }

// Where the player has chosen to look.
pub type Gaze = travelers | whole_crossing | dragged_to(x: F64)

// Shows both travelers and every step that either could leap to, and as much more as fits.
pub fn following(frame: Frame, you: Int, them: Int, gate: Int) -> Camera {
  near = fitting(frame, x_of(min(you, them) - 1), x_of(max(you, them) + 5))
  half = frame.width / near.zoom / 2.0
  margin = max(step_width, half * 0.3)
  (leftmost, rightmost) = (half - margin, x_of(max(gate, you)) + margin - half)
  x = if leftmost < rightmost {
    near.x.clamp(leftmost, rightmost)
  } else {
    (leftmost + rightmost) / 2.0
  }

  Camera { ..near, x }
}

pub fn whole_crossing(frame: Frame, gate: Int) -> Camera {
  fitting(frame, x_of(-1), x_of(gate + 1))
}

// The whole crossing in rows, from the top down, like lines of writing. There are none unless that
// makes it much larger than it is in one row.
pub fn folded(frame: Frame, gate: Int) -> List<Camera> {
  steps = min(row_steps(frame, gate, 2), min(row_steps(frame, gate, 3), row_steps(frame, gate, 4)))
  zoom = frame.width / x_of(steps)
  if zoom < 1.3 * whole_crossing(frame, gate).zoom { return [] }

  rows = (gate + 1).ceil_div(steps)
  List.filled_by(rows, row => Camera {
    x: x_of(row * steps) + x_of(steps - 1) / 2.0,
    zoom,
    rise: zoom * (row_bottom + (row_bottom - row_top) * F64(rows - 1 - row)),
  })
}

// The fewest steps to a row with which this many rows hold the crossing and fit the window.
fn row_steps(frame: Frame, gate: Int, rows: Int) -> Int {
  zoom = max(frame.ground() - heading_height, 1.0) / (F64(rows) * (row_bottom - row_top))
  across = frame.width / (step_width * min(zoom, frame.closest_zoom()))
  max((gate + 1).ceil_div(rows), across.ceil().to_int_clamped())
}

fn fitting(frame: Frame, left: F64, right: F64) -> Camera {
  Camera { x: (left + right) / 2.0, zoom: min(frame.closest_zoom(), frame.width / (right - left)) }
}

pub fn Camera.toward(self, other: Camera, part: F64) -> Camera {
  Camera { x: mix(@x, other.x, part), zoom: mix(@zoom, other.zoom, part) }
}

pub fn Camera.seen(self, frame: Frame) -> Span {
  half = frame.width / @zoom / 2.0
  Span { left: @x - half, right: @x + half }
}

pub fn Camera.on_screen(self, frame: Frame, point: Point) -> Point {
  Point(frame.width / 2.0 + (point.x - @x) * @zoom, frame.ground() - @rise + point.y * @zoom)
}

pub fn Camera.in_picture(self, frame: Frame, pixel: Point) -> Point {
  Point(@x + (pixel.x - frame.width / 2.0) / @zoom, (pixel.y - frame.ground() + @rise) / @zoom)
}
