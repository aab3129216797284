// The sky, the hills and the town, which are painted once for each crossing and size of window.
import browser
import random { Rng }
import ./brush { Pen, between, blot, box, dot, glow, graded, line, wash }
import ./camera { Frame }
import ./geometry { Point, mix }
import ./pigments { Pigment, cotton, ink, lamplight, plum }

const horizon = -408.0

// The part of the picture that the window covers. `dusk` goes from 0 at sunset to 1 at nightfall.
data Vista { width: F64, top: F64, bottom: F64, dusk: F64 }

fn Vista.tint(self, sunset: Int, nightfall: Int) -> Pigment {
  Pigment(sunset).mixed(Pigment(nightfall), @dusk)
}

pub fn paint(frame: Frame, dusk: F64) -> HTMLCanvasElement {
  var rng = random.new(5)
  zoom = frame.closest_zoom()
  vista = Vista {
    width: frame.width / zoom,
    top: -frame.ground() / zoom,
    bottom: frame.footer() / zoom,
    dusk,
  }

  pen = brush.new_sheet(frame.width, frame.height, 1.0)
  pen.translate(0, frame.ground())
  pen.scale(zoom, zoom)
  sky(pen, edit rng, vista)
  sun_and_stars(pen, edit rng, vista)
  hills(pen, edit rng, vista)
  town(pen, edit rng, vista)
  earth(pen, edit rng, vista)
  brush.granulate(pen, edit rng)
  pen.canvas
}

fn sky(pen: Pen, edit rng: Rng, vista: Vista) {
  bands = [
    vista.tint(0x3d3a7c, 0x10143a), vista.tint(0x94588c, 0x232660), vista.tint(0xee8e6a, 0x54407c),
    vista.tint(0xffd68c, 0xb8687a),
  ]
  pen.fill_style = graded(pen, vista.top, horizon, bands.map(band => band.css(1.0)))
  pen.fill_rect(0, vista.top, vista.width, -vista.top)

  // Each cloud takes its color from the band of sky below it.
  for _ in 0..(vista.width / 40.0).to_int_clamped(16, 80) {
    depth = between(edit rng, 0.1, 0.99)
    (x, y) = (vista.width * rng.float(), mix(vista.top, horizon, depth))
    (long, tall) = (between(edit rng, 90.0, 280.0), between(edit rng, 7.0, 22.0))
    cloud = [
      Point(x - long, y),
      Point(x - long * 0.3, y - tall),
      Point(x + long * 0.4, y - tall * 0.8),
      Point(x + long, y - 4.0),
      Point(x, y + tall * 0.4),
    ]
    wash(pen, edit rng, cloud, bands[1 + (depth * 3.0).to_int_clamped(0, 2)], 0.1, bleed: 13.0)
  }
}

fn sun_and_stars(pen: Pen, edit rng: Rng, vista: Vista) {
  sun = Point(vista.width * 0.24, horizon - 14.0 + 130.0 * vista.dusk)
  glow(pen, sun, 260.0, lamplight, 0.7 - 0.4 * vista.dusk)
  dot(pen, sun, 30.0, Pigment(0xfff3cf).css(0.95))
  for _ in 0..130 {
    depth = rng.float()
    star = Point(vista.width * rng.float(), mix(vista.top, horizon, depth))
    dot(
      pen,
      star,
      between(edit rng, 0.5, 1.4),
      cotton.css(max(0.0, 0.25 + 0.7 * vista.dusk - depth)),
    )
  }
}

// The two peaks are Naasa Hablood, which stand outside Hargeisa.
fn hills(pen: Pen, edit rng: Rng, vista: Vista) {
  peaks_x = vista.width * 0.62
  var ridge: List<Point> = [Point(vista.width + 40.0, 0.0), Point(-40.0, 0.0)]
  for i in 0..=80 {
    x = mix(-40.0, vista.width + 40.0, F64(i) / 80.0)
    peaks = 62.0 * peak(x - peaks_x) + 50.0 * peak(x - peaks_x - 125.0)
    ridge.push(Point(x, horizon + 7.0 * (x / 140.0).sin() + 3.0 * (x / 47.0).sin() - peaks))
  }

  slopes = [
    vista.tint(0xb8788a, 0x5a5290), vista.tint(0x96688c, 0x625a98), vista.tint(0x5c4273, 0x35305f),
    vista.tint(0x43305a, 0x241f45),
  ]
  wash(pen, edit rng, ridge, slopes[0], 0.7, bleed: 4.0)
  brush.follow(pen, ridge)
  pen.fill_style = graded(pen, horizon - 30.0, -40.0, slopes.map(slope => slope.css(1.0)))
  pen.fill()
  for _ in 0..60 {
    center = Point(vista.width * rng.float(), between(edit rng, horizon + 50.0, -60.0))
    blot(
      pen,
      center,
      between(edit rng, 10.0, 30.0),
      center.x,
      slopes[rng.below(3)],
      0.08,
      stretch: 5.0,
    )
  }
}

fn peak(distance: F64) -> F64 { 1.0 / (1.0 + (distance / 42.0).powi(2)) }

fn town(pen: Pen, edit rng: Rng, vista: Vista) {
  for row in 0..3 {
    base = -150.0 + 36.0 * F64(row)
    pigment = vista.tint(0x523a6a, 0x312c5c).mixed(ink, 0.2 * F64(row))
    if row == 1 {
      minaret(pen, edit rng, Point(vista.width * 0.07, base), pigment)
    }

    var x = -20.0
    while x < vista.width {
      (wide, tall) = (between(edit rng, 28.0, 64.0), between(edit rng, 14.0, 36.0))
      wash(pen, edit rng, box(x, base - tall, x + wide, base + 24.0), pigment, 0.6)
      if rng.chance(0.15 + 0.3 * vista.dusk) {
        lit_window(pen, Point(x + wide * 0.4, base - tall + 10.0))
      }

      x += wide + between(edit rng, -6.0, 26.0)
    }
  }

  var x = 130.0
  while x < vista.width {
    acacia(pen, edit rng, Point(x, -44.0), vista.tint(0x38284e, 0x1c1938))
    x += between(edit rng, 260.0, 460.0)
  }
}

fn lit_window(pen: Pen, at: Point) {
  glow(pen, at, 13.0, lamplight, 0.25)
  brush.fill(pen, box(at.x - 1.5, at.y - 2.0, at.x + 1.5, at.y + 3.0), lamplight.css(0.7))
}

fn minaret(pen: Pen, edit rng: Rng, foot: Point, pigment: Pigment) {
  (x, top) = (foot.x, foot.y - 96.0)
  wash(pen, edit rng, box(x - 7.0, top, x + 7.0, foot.y), pigment, 0.9, bleed: 1.0)
  wash(pen, edit rng, box(x - 12.0, top + 18.0, x + 12.0, top + 24.0), pigment, 0.9, bleed: 1.0)
  wash(
    pen,
    edit rng,
    [Point(x - 9.0, top), Point(x, top - 20.0), Point(x + 9.0, top)],
    pigment,
    0.9,
    bleed: 1.0,
  )
  lit_window(pen, Point(x, top + 9.0))
}

fn acacia(pen: Pen, edit rng: Rng, foot: Point, pigment: Pigment) {
  crown = foot.y - between(edit rng, 104.0, 134.0)
  fork = Point(foot.x + 6.0, mix(foot.y, crown, 0.45))
  line(pen, [foot, fork], 6.0, pigment.css(0.7))
  for branch in -2..=2 {
    tip = Point(fork.x + 27.0 * F64(branch), crown + 2.5 * F64(branch * branch))
    line(
      pen,
      [fork, Point(mix(fork.x, tip.x, 0.35), mix(fork.y, tip.y, 0.55)), tip],
      2.2,
      pigment.css(0.7),
    )
    for _ in 0..4 {
      leaves = Point(tip.x + between(edit rng, -14.0, 14.0), tip.y - between(edit rng, 0.0, 10.0))
      blot(pen, leaves, 6.0, leaves.x, pigment, 0.35, stretch: 4.0)
    }
  }
}

fn earth(pen: Pen, edit rng: Rng, vista: Vista) {
  dust = vista.tint(0x7d4c52, 0x453558)
  wash(pen, edit rng, box(-40.0, -50.0, vista.width + 40.0, 0.0), dust, 0.7, bleed: 9.0)
  pen.fill_style =
    graded(pen, -40.0, 90.0, [dust.css(1.0), dust.mixed(ink, 0.65).css(1.0), ink.css(1.0)])
  pen.fill_rect(0, -40, vista.width, vista.bottom + 41.0)
  for _ in 0..70 {
    center = Point(vista.width * rng.float(), between(edit rng, -30.0, vista.bottom))
    blot(pen, center, between(edit rng, 4.0, 14.0), center.x, plum, 0.1, stretch: 9.0)
  }
}
