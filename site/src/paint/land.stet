// The hills, the town and the ground, which are painted once for each crossing.
import browser
import random { Rng }
import ./brush { Pen, between, blot, box, glow, graded, line, wash }
import ./geometry { Point, Span, mix }
import ./pigments { Dusk, Pigment, ink, lamplight, plum }
import ./sheet { Sheet }

pub const horizon = -408.0
const width = 2400.0
const bottom = 110.0

// The land is far off, so it passes at this fraction of the market's speed.
const parallax = 0.25

pub fn paint(dusk: Dusk) -> Sheet {
  var rng = random.new(5)
  sheet = Sheet(Point(0.0, -500.0), Point(width, bottom), sharpness: 1.0)
  hills(sheet.pen, edit rng, dusk)
  town(sheet.pen, edit rng, dusk)
  earth(sheet.pen, edit rng, dusk)
  sheet.granulate(edit rng)
  sheet
}

// Every other copy is mirrored so that their edges match, and they overlap to hide the joins.
pub fn draw(pen: Pen, sheet: Sheet, seen: Span) {
  start = mix(seen.left, seen.right, 0.5) * (1.0 - parallax) - 800.0
  spacing = width - 16.0
  first = ((seen.left - start) / spacing).floor().to_int_clamped()
  last = ((seen.right - start) / spacing).floor().to_int_clamped()
  for tile in first..=last {
    pen.save()
    pen.translate(start + spacing * (F64(tile) + 0.5), 0)
    if tile % 2 != 0 { pen.scale(-1, 1) }
    sheet.stamp(pen, x: -width / 2.0)
    pen.restore()
  }
}

// The two peaks are Naasa Hablood, which stand outside Hargeisa.
fn hills(pen: Pen, edit rng: Rng, dusk: Dusk) {
  peaks_x = 1010.0
  var ridge: List<Point> = [Point(width + 40.0, 0.0), Point(-40.0, 0.0)]
  for i in 0..=160 {
    x = mix(-40.0, width + 40.0, F64(i) / 160.0)
    peaks = 62.0 * peak(x - peaks_x) + 50.0 * peak(x - peaks_x - 125.0)
    ridge.push(Point(x, horizon + 7.0 * (x / 140.0).sin() + 3.0 * (x / 47.0).sin() - peaks))
  }

  slopes = [
    dusk.tint(0xb8788a, 0x5a5290), dusk.tint(0x96688c, 0x625a98), dusk.tint(0x5c4273, 0x35305f),
    dusk.tint(0x43305a, 0x241f45),
  ]
  wash(pen, edit rng, ridge, slopes[0], 0.7, bleed: 4.0)
  brush.follow(pen, ridge)
  pen.fill_style = graded(pen, horizon - 30.0, -40.0, slopes.map(slope => slope.css(1.0)))
  pen.fill()
  for _ in 0..60 {
    center = Point(width * rng.float(), between(edit rng, horizon + 50.0, -60.0))
    blot(
      pen,
      center,
      between(edit rng, 10.0, 30.0),
      center.x,
      slopes[rng.below(3)],
      0.08,
      stretch: 5.0,
    )
  }
}

fn peak(distance: F64) -> F64 { 1.0 / (1.0 + (distance / 42.0).powi(2)) }

fn town(pen: Pen, edit rng: Rng, dusk: Dusk) {
  for row in 0..3 {
    base = -150.0 + 36.0 * F64(row)
    pigment = dusk.tint(0x523a6a, 0x312c5c).mixed(ink, 0.2 * F64(row))
    if row == 1 { minaret(pen, edit rng, Point(760.0, base), pigment) }

    var x = -20.0
    while x < width {
      (wide, tall) = (between(edit rng, 28.0, 64.0), between(edit rng, 14.0, 36.0))
      wash(pen, edit rng, box(x, base - tall, x + wide, base + 24.0), pigment, 0.6)
      if rng.chance(0.15 + 0.3 * dusk.depth) {
        lit_window(pen, Point(x + wide * 0.4, base - tall + 10.0))
      }

      x += wide + between(edit rng, -6.0, 26.0)
    }
  }

  var x = 130.0
  while x < width {
    acacia(pen, edit rng, Point(x, -44.0), dusk.tint(0x38284e, 0x1c1938))
    x += between(edit rng, 260.0, 460.0)
  }
}

fn lit_window(pen: Pen, at: Point) {
  glow(pen, at, 13.0, lamplight, 0.25)
  brush.fill(pen, box(at.x - 1.5, at.y - 2.0, at.x + 1.5, at.y + 3.0), lamplight.css(0.7))
}

fn minaret(pen: Pen, edit rng: Rng, foot: Point, pigment: Pigment) {
  (x, top) = (foot.x, foot.y - 96.0)
  wash(pen, edit rng, box(x - 7.0, top, x + 7.0, foot.y), pigment, 0.9, bleed: 1.0)
  wash(pen, edit rng, box(x - 12.0, top + 18.0, x + 12.0, top + 24.0), pigment, 0.9, bleed: 1.0)
  wash(
    pen,
    edit rng,
    [Point(x - 9.0, top), Point(x, top - 20.0), Point(x + 9.0, top)],
    pigment,
    0.9,
    bleed: 1.0,
  )
  lit_window(pen, Point(x, top + 9.0))
}

fn acacia(pen: Pen, edit rng: Rng, foot: Point, pigment: Pigment) {
  crown = foot.y - between(edit rng, 104.0, 134.0)
  fork = Point(foot.x + 6.0, mix(foot.y, crown, 0.45))
  line(pen, [foot, fork], 6.0, pigment.css(0.7))
  for branch in -2..=2 {
    tip = Point(fork.x + 27.0 * F64(branch), crown + 2.5 * F64(branch * branch))
    line(
      pen,
      [fork, Point(mix(fork.x, tip.x, 0.35), mix(fork.y, tip.y, 0.55)), tip],
      2.2,
      pigment.css(0.7),
    )
    for _ in 0..4 {
      leaves = Point(tip.x + between(edit rng, -14.0, 14.0), tip.y - between(edit rng, 0.0, 10.0))
      blot(pen, leaves, 6.0, leaves.x, pigment, 0.35, stretch: 4.0)
    }
  }
}

fn earth(pen: Pen, edit rng: Rng, dusk: Dusk) {
  dust = dusk.tint(0x7d4c52, 0x453558)
  wash(pen, edit rng, box(-40.0, -50.0, width + 40.0, 0.0), dust, 0.7, bleed: 9.0)
  pen.fill_style =
    graded(pen, -40.0, bottom, [dust.css(1.0), dust.mixed(ink, 0.65).css(1.0), ink.css(1.0)])
  pen.fill_rect(0, -40, width, bottom + 41.0)
  for _ in 0..70 {
    center = Point(width * rng.float(), between(edit rng, -30.0, 70.0))
    blot(pen, center, between(edit rng, 4.0, 14.0), center.x, plum, 0.1, stretch: 9.0)
  }
}
