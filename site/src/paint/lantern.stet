// The lantern that you carry on a walk, its pool of light, and the night around that.
import browser
import math { pi, tau }
import ./brush { Pen, blot, dot, fill_shape, glow, line_shape }
import ./geometry { Point, ease, ease_out, mix, progress }
import ./instant { Instant, Oil }
import ./pigments { Pigment, cotton, lamplight, madder, ochre, umber }

const night = Pigment(0x0a0820)
const ember = Pigment(0xff8a3c)

// Where the flame is, from your feet.
const wick = Point(36.0, -46.0)

// A gate's drops fall this far, from the hand of the shadow on the cloth.
const pouring_height = 205.0

const droplet = "M0 -9Q5 -2 5 1A5 5 0 0 1 -5 1Q-5 -2 0 -9Z"
const glass = "M-7 -14Q-17 0 -8 13H8Q17 0 7 -14Z"
const brasswork = "M-9 -13L0 -22L9 -13ZM-9 12H9L11 17H-11Z"

// `drops` follows the oil smoothly, and `strength` is 1 for a steady flame and 0 for none.
data Flame { drops: F64, strength: F64 }

fn Flame.new(now: Instant, oil: Oil) -> Flame {
  flicker = 1.0 + 0.03 * (now.time * 7.0).sin() + 0.02 * (now.time * 12.3).sin()
  if oil.left >= oil.before {
    var flame = Flame { drops: F64(oil.before), strength: if oil.left > 0 { flicker } else { 0.0 } }
    for drop in 0..oil.left - oil.before {
      flame.drops += ease_out(progress(since_poured(now, drop), 0.0, 0.4))
      flame.strength += 0.4 * swell(since_poured(now, drop), 0.5)
    }

    return flame
  }

  drops = mix(F64(oil.before), F64(oil.left), ease(progress(now.age, 0.3, 1.2)))
  flare = 0.55 * swell(now.age, 0.4) - 0.35 * swell(now.age - 0.4, 0.8)
  guttering = (1.0 - progress(now.age, 0.5, 1.7)) * (1.0 + 0.25 * (now.age * 15.0).sin())
  Flame { drops, strength: (flicker + flare) * (if oil.left > 0 { 1.0 } else { guttering }) }
}

fn Flame.reach(self) -> F64 { (170.0 + 34.0 * @drops) * @strength.sqrt() }

// Rises from 0 to 1 and falls back, over this many seconds.
fn swell(age: F64, seconds: F64) -> F64 { (pi * progress(age, 0.0, seconds)).sin() }

// The seconds since one of a gate's drops reached the lantern, counting drops from 0.
fn since_poured(now: Instant, drop: Int) -> F64 { now.since_landing() - 0.9 - 0.4 * F64(drop) }

// Puts the flame at the pen's origin, and flattens circles so that the light lies along the path.
fn center_on_pool(pen: Pen, feet: Point) {
  pen.translate(feet.x + wick.x, feet.y + wick.y)
  pen.scale(1, 0.52)
}

// Washes all that's drawn so far with night, except in the pool of light.
pub fn darken(pen: Pen, now: Instant, feet: Point, opacity: F64) {
  reach = Flame(now, now.oil else return).reach()
  pen.save()
  pen.reset_transform()
  pen.begin_path()
  pen.rect(0, 0, pen.canvas.width, pen.canvas.height)
  pen.restore()

  pen.save()
  center_on_pool(pen, feet)
  shade = pen.create_radial_gradient(0, 0, 0, 0, 0, reach + 1.0)
  shade.add_color_stop(0.6, night.css(0.0))
  shade.add_color_stop(0.85, night.css(0.8 * opacity))
  shade.add_color_stop(1, night.css(opacity))
  pen.fill_style = shade
  pen.fill()
  pen.restore()
}

pub fn shine(pen: Pen, now: Instant, feet: Point) {
  flame = Flame(now, now.oil else return)
  pen.save()
  center_on_pool(pen, feet)
  pen.global_composite_operation = :lighter
  glow(pen, Point(0.0, 0.0), 0.85 * flame.reach(), ember, 0.2 * flame.strength)
  for ring in [0.35, 0.55, 0.72] {
    blot(pen, Point(0.0, 0.0), ring * flame.reach(), 9.0 * ring + 0.15 * now.time, ochre, 0.04)
  }

  pen.restore()
}

// The pen is at your feet. `stride` is 0 when standing and 1 at the top of a leap.
pub fn draw(pen: Pen, now: Instant, stride: F64) {
  oil = now.oil else return
  line_shape(pen, "M11 -62L{wick.x + 2.0} {wick.y - 28.0}", 2.2, "#a8775a")
  pen.save()
  pen.translate(wick.x, wick.y)
  vessel(pen, Flame(now, oil), 0.3 * stride + 0.06 * (now.time * 1.7).sin())
  for drop in 0..oil.left - oil.before { pour(pen, since_poured(now, drop)) }
  for drop in 0..oil.before - oil.left { burn(pen, now.age - 0.3 * F64(drop), F64(drop)) }
  if oil.left == 0 and oil.before > 0 { smoke(pen, now.age - 1.5) }
  pen.restore()
}

fn vessel(pen: Pen, flame: Flame, swing: F64) {
  brightness = min(flame.strength, 1.0)
  pen.save()
  pen.translate(0, -27)
  pen.rotate(swing)
  pen.translate(0, 27)
  glow(pen, Point(0.0, 0.0), (36.0 + 2.5 * flame.drops) * flame.strength, lamplight, 0.8)
  fill_shape(pen, glass, night.mixed(ember, brightness).css(0.75))
  line_shape(pen, "{glass}M0 -27v6", 1.5, umber.mixed(ochre, 0.4).css(1.0))
  fill_shape(pen, brasswork, umber.mixed(ochre, 0.3).css(1.0))

  size = (0.7 + 0.04 * flame.drops) * flame.strength
  pen.translate(0, 10.0 - 8.0 * size)
  pen.scale(size, 1.3 * size)
  fill_shape(pen, droplet, "#fff6d8")
  pen.restore()
}

// A drop rises from the flame, reddens, and bursts into sparks.
fn burn(pen: Pen, age: F64, drift: F64) {
  top = Point(10.0 + 26.0 * drift, -58.0)
  if 0.0 < age < 0.6 {
    risen = ease_out(age / 0.6)
    shining_drop(pen, Point(0.0, 0.0).toward(top, risen), lamplight.mixed(ember, age / 0.6))
  }

  sparks(pen, top, age - 0.55, ember)
}

fn pour(pen: Pen, age: F64) {
  if -0.8 < age < 0.0 {
    fallen = progress(age, -0.8, 0.0).powi(2)
    shining_drop(pen, Point(0.0, pouring_height * (fallen - 1.0)), ochre)
  }

  sparks(pen, Point(0.0, 0.0), age, lamplight)
}

fn shining_drop(pen: Pen, center: Point, pigment: Pigment) {
  glow(pen, center, 32.0, pigment, 0.7)
  pen.save()
  pen.translate(center.x, center.y)
  pen.scale(1.6, 1.6)
  line_shape(pen, droplet, 1.2, madder.css(0.8))
  fill_shape(pen, droplet, pigment.css(1.0))
  dot(pen, Point(-1.6, 1.0), 1.3, "#fff6d8")
  pen.restore()
}

fn sparks(pen: Pen, center: Point, age: F64, pigment: Pigment) {
  if not (0.0 < age < 1.0) { return }

  glow(pen, center, 24.0 + 50.0 * ease_out(age), pigment, 0.7 * (1.0 - age))
  for spark in 0..14 {
    angle = tau * F64(spark) / 14.0
    thrown = (42.0 + 18.0 * (F64(spark) * 2.4).sin()) * ease_out(age)
    at = Point(center.x + thrown * angle.cos(), center.y + thrown * angle.sin() + 30.0 * age * age)
    dot(pen, at, 3.2 * (1.0 - age), lamplight.mixed(pigment, age).css(1.0))
  }
}

// The wick glows for a moment, under a thread of smoke that curls away.
fn smoke(pen: Pen, age: F64) {
  if not (0.0 < age < 5.0) { return }

  glow(pen, Point(0.0, 8.0), 12.0, ember, 1.0 - progress(age, 0.5, 3.0))
  for puff in 0..28 {
    risen = (age - 0.09 * F64(puff)) / 2.4
    if not (0.0 < risen < 1.0) { continue }
    curl = 20.0 * risen * (risen * 8.0 - age * 1.5).sin()
    at = Point(curl + 18.0 * risen, -22.0 - 80.0 * risen)
    blot(pen, at, 2.5 + 12.0 * risen, F64(puff), cotton.mixed(night, 0.25), 0.3 * (1.0 - risen))
  }
}
