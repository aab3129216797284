// The camels, who sleep wherever there's no wall.
import browser
import ./brush { Pen, fill_shape, graded, line_shape }
import ./geometry { Point, mix, x_of }
import ./layout { Layout }
import ./pigments { Pigment, cotton, ink, madder, plum }

const body =
  "M-42 0C-51 -8 -49 -23 -38 -29C-27 -35 -21 -55 -6 -55C8 -55 13 -40 23 -33C33 -27 36 -12 32 0Z"

const neck_and_head = "M-6 -14C6 -8 16 -3 20 -14C23 -22 21 -33 26 -39L24 -46L31 -42C37 -44 43 -40 51 -38C57 -36 57 -29 52 -28C46 -26 41 -29 37 -27C35 -16 38 0 27 9C18 16 4 14 -6 11Z"

const folded_legs =
  "M-36 -22C-22 -25 -14 -13 -13 -5L-38 -2M10 -19C13 -10 22 -8 31 -5L8 -2M-46 -19Q-53 -11 -49 -3"

// Owners daub their camels on the flank.
const daubs: List<Text> = [
  "M-12 -38l9 10m0 -10l-9 10",
  "M-11 -39v11m7 -11v11",
  "M-13 -29l5 -10l5 10",
]

// The camel at the step `disturbed` lifts her head, by `wakefulness` from 0 to 1.
pub fn draw(pen: Pen, layout: Layout, time: F64, disturbed: Int, wakefulness: F64) {
  for step in -4..=layout.gate + 5 {
    if step.floor_mod(3) != 0 {
      place(pen, Point(x_of(step) + 40.0, -30.0), 0.48, step * 7, time, 0.0)
    }
  }

  for step in -4..=layout.gate + 5 {
    if step == layout.gate or layout.terrace_at(step)?.is_roof == some(false) { continue }
    place(
      pen,
      Point(x_of(step), 2.0),
      0.84,
      step,
      time,
      if step == disturbed { wakefulness } else { 0.0 },
    )
  }
}

fn place(pen: Pen, at: Point, size: F64, seed: Int, time: F64, wakefulness: F64) {
  quirk = (F64(seed) * 12.9).sin()
  breath = (time * 1.1 + quirk * 9.0).sin()
  facing = if seed.floor_mod(7) < 4 { 1.0 } else { -1.0 }

  // The smaller ones are farther off, and so deeper in the haze.
  coat = Pigment(0xd8a878).mixed(Pigment(0xa06e50), quirk.abs()).mixed(plum, (0.92 - size) * 1.3)
  pen.save()
  pen.translate(at.x - 6.0 * facing, at.y)
  pen.scale(size * facing * 0.84, size * (1.0 + 0.02 * breath))
  camel(
    pen,
    coat,
    daubs[seed.floor_mod(daubs.size)],
    mix(0.2 + 0.25 * quirk + 0.03 * breath, -0.3, wakefulness),
    wakefulness > 0.3,
  )
  pen.restore()
}

fn camel(pen: Pen, coat: Pigment, daub: Str, droop: F64, is_awake: Bool) {
  shading = [coat.css(1.0), coat.mixed(plum, 0.5).css(1.0)]
  fill_shape(pen, "M-52 0a56 6 0 1 0 112 0a56 6 0 1 0 -112 0", ink.css(0.25))
  pen.fill_style = graded(pen, -50.0, 0.0, shading)
  pen.fill(Path2D(body))
  line_shape(pen, folded_legs, 1.5, ink.css(0.35))
  line_shape(pen, daub, 2.2, madder.css(0.5))

  pen.translate(24, -18)
  pen.rotate(droop)
  pen.fill_style = graded(pen, -32.0, 18.0, shading)
  pen.fill(Path2D(neck_and_head))
  line_shape(pen, "M34 -36q3 3 6 0M47 -31h7", 1.2, ink.css(0.7))
  if is_awake {
    brush.dot(pen, Point(37.0, -36.0), 3.4, cotton.css(1.0))
    brush.dot(pen, Point(36.0, -36.5), 1.8, ink.css(1.0))
  }
}
