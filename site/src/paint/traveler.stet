// You, and the leaps that you could make.
import browser
import math { pi }
import ../rules/crossing { shares }
import ../scene { clasp_time }
import ./brush { Pen, dot, fill_shape, line_shape }
import ./geometry { Point, progress }
import ./instant { Arc, Instant, flown }
import ./lantern
import ./layout { Layout }
import ./pigments { cotton, ink, madder, ochre }

const skin = "#8a5232"

pub fn feet_at(layout: Layout, now: Instant) -> Point {
  leap = Arc {
    from: layout.your_spot(now.scene.before.you()),
    to: layout.your_spot(now.scene.journey.you()),
  }

  leap.at(flown(now.age_of_leap(now.scene.journey.taken.size - 1)))
}

pub fn draw(pen: Pen, layout: Layout, now: Instant) {
  age = now.age_of_leap(now.scene.journey.taken.size - 1)
  feet = feet_at(layout, now)
  stride = (pi * flown(age)).sin()
  crouch = (pi * progress(age, 0.0, clasp_time)).sin()
    + (pi * progress(now.since_landing(), 0.0, 0.22)).sin()

  pen.save()
  pen.translate(feet.x, feet.y)
  pen.rotate(0.25 * stride)
  pen.scale(1.0 + 0.1 * crouch, 1.0 - 0.18 * crouch + 0.012 * (now.time * 2.0).sin())
  brush.glow(pen, Point(0.0, -42.0), 62.0, cotton, 0.28)
  scarf(pen, now.time, stride)
  figure(pen, stride)
  lantern.draw(pen, now, stride)
  pen.restore()
}

// `stride` is 0 when standing and 1 at the top of a leap.
fn figure(pen: Pen, stride: F64) {
  reach = 14.0 * stride
  line_shape(
    pen,
    "M2 -24L{4.0 + reach} {-13.0 - reach / 2.0}L{4.0 + reach * 1.3} {-2.0 - reach / 3.0}h4",
    3.8,
    skin,
  )
  line_shape(
    pen,
    "M-2 -24L{-4.0 - reach / 2.0} -13L{-5.0 - reach * 1.4} {-2.0 - reach / 2.0}h3",
    3.8,
    skin,
  )
  line_shape(
    pen,
    "M-5 -49L{-9.0 - reach / 2.0} {-40.0 - reach / 3.0}L{-8.0 - reach * 1.2} {-31.0 - reach / 2.0}",
    3.4,
    skin,
  )
  line_shape(pen, "M5 -49L14 -54L17 -66", 3.4, skin)
  fill_shape(
    pen,
    "M-7 -34H7L{10.0 + reach * 0.7} {-13.0 - reach / 3.0}Q0 -9 {-10.0 - reach / 2.0} -12Z",
    ochre.css(1.0),
  )
  line_shape(pen, "M-8 -17Q0 -15 9 -18M-7 -22Q0 -20 8 -23", 1.3, madder.css(0.8))
  white_cloth(pen, "M-8 -50Q0 -56 9 -52L8 -32Q0 -29 -8 -32Z")
  dot(pen, Point(1.0, -60.0), 6.6, skin)
  white_cloth(pen, "M-6 -61L-5 -69Q1 -72 7 -69L8 -63Z")
  line_shape(pen, "M-5 -53Q0 -49 6 -52", 4.0, ochre.css(1.0))
}

// This is outlined so that it still shows against the shawl and the lit doorway.
fn white_cloth(pen: Pen, shape: Str) {
  line_shape(pen, shape, 2.0, skin)
  fill_shape(pen, shape, cotton.css(1.0))
}

fn scarf(pen: Pen, time: F64, stride: F64) {
  flutter = 4.0 * (time * 3.1).sin()
  tip = -42.0 - 14.0 * stride + 4.0 * (time * 3.1 - 1.4).sin()
  fill_shape(
    pen,
    "M-3 -55Q-18 {-56.0 + flutter} -35 {tip - 4.0}l3 8Q-18 {-48.0 + flutter} -3 -50Z",
    ochre.css(0.95),
  )
}

// Numbers the four steps ahead, and dots the way to the one that's aimed at.
pub fn draw_choices(pen: Pen, layout: Layout, now: Instant, boldness: F64) {
  if not now.is_choosing() { return }

  journey = now.scene.journey
  pen.save()
  pen.global_alpha = progress(now.since_landing(), 0.0, 0.2)
  for share in shares {
    leap = Arc {
      from: layout.your_spot(journey.you()),
      to: layout.your_spot(journey.you() + share),
    }

    if now.aim == some(share) { dotted(pen, leap, ochre.css(0.95)) }
    marker(pen, leap.to, "{share}", journey.holds_you(journey.you() + share), boldness)
  }

  pen.restore()
}

pub fn dotted(pen: Pen, leap: Arc, color: Str) {
  dots = ((leap.to.x - leap.from.x) / 13.0).to_int_clamped() + 3
  for i in 1..dots { dot(pen, leap.at(F64(i) / F64(dots)), 2.1, color) }
}

fn marker(pen: Pen, spot: Point, label: Str, has_footing: Bool, size: F64) {
  center = Point(spot.x, spot.y - 19.0 * size)
  dot(pen, center, 13.0 * size, if has_footing { ochre.css(1.0) } else { ink.css(0.6) })
  pen.font = "bold {18.0 * size}px 'Times New Roman', serif"
  pen.text_align = :center
  pen.fill_style = if has_footing { ink.css(1.0) } else { cotton.css(0.6) }
  pen.fill_text(label, center.x, center.y + 6.0 * size)
}
