// What shows on the shawl: their hand, its pulses, and the stains that record what has been felt.
import browser
import math { pi }
import ../rules/crossing { rest }
import ../scene { clasp_time, landing_time, pulse_time }
import ./brush { Pen, blot, dot, glow, line_shape }
import ./geometry { Point, Span, ease_out, progress, x_of }
import ./instant { Arc, Instant }
import ./layout { their_spot }
import ./pigments { indigo, madder, plum }
import ./shawl { Press }
import ./traveler

// How far above their footing their hand is.
const hand_height = 36.0

// A clasp is one pulse where they stand. A squeeze walks ahead of them, by a step for each pulse.
pub fn press(now: Instant) -> Press {
  them = now.scene.before.them()
  match now.scene.event {
    :started => Press { x: 0.0, force: 0.0 }
    :leapt(_) => Press {
      x: x_of(them),
      force: -0.7 * (pi * progress(now.age, 0.0, 2.0 * clasp_time)).sin(),
    }
    :refused(pulses) => {
      var latest = 0
      while latest < pulses and pulse_time(latest + 1) - 0.1 <= now.age { latest += 1 }
      force = (pi * progress(now.age - pulse_time(latest), -0.1, 0.26)).sin()
      Press { x: x_of(them + latest), force }
    }
  }
}

pub fn draw(pen: Pen, now: Instant, seen: Span, boldness: F64) {
  for step in 0..=now.scene.journey.gate() {
    if seen.is_near(x_of(step), 50.0) { stain(pen, now, step, boldness) }
  }

  if now.scene.event is :refused(pulses) {
    for pulse in 1..=pulses {
      ripple(pen, hand_spot(now.scene.journey.them() + pulse), now.age - pulse_time(pulse))
    }
  }

  them = now.scene.journey.them()
  if now.aim is some(share) and now.is_choosing() {
    traveler.dotted(
      pen,
      Arc { from: their_spot(them), to: their_spot(them + rest(share)) },
      indigo.css(0.75),
    )
  }

  if now.scene.journey.standing() != :arrived {
    handprint(pen, hand_spot(them), progress(now.since_landing(), 0.1, 0.5))
  }
}

fn hand_spot(step: Int) -> Point { Point(x_of(step), their_spot(step).y - hand_height) }

fn stain(pen: Pen, now: Instant, step: Int, boldness: F64) {
  spot = their_spot(step)
  soaked = soaked_in(now, step)
  dot(pen, Point(spot.x, spot.y + 8.0), 2.6 * boldness, plum.css(0.4 * (1.0 - soaked)))
  match now.scene.journey.feeling(step) {
    :unknown => return
    :footing => ledge(pen, spot, soaked, boldness)
    :gap => {
      pen.save()
      pen.translate(spot.x, spot.y + 8.0)
      pen.scale(boldness, boldness)
      line_shape(pen, "M-9 -9q10 8 18 18m0 -18q-10 8 -18 18", 4.0, madder.css(0.85 * soaked))
      pen.restore()
    }
  }
}

// A stain that the latest answer made waits until that part of the answer has been felt.
fn soaked_in(now: Instant, step: Int) -> F64 {
  journey = now.scene.journey
  if now.scene.before.feeling(step) != :unknown { return 1.0 }

  felt_at = match (now.scene.event, journey.feeling(step)) {
    (:refused(_), :gap) if was_just_refused(now, step) => 0.0
    (:refused(pulses), :gap | :footing) => pulse_time(pulses)
    (:leapt(_), :footing) if step == journey.them() => landing_time
    else => return 0.0
  }

  progress(now.age - felt_at, 0.0, 0.3)
}

fn was_just_refused(now: Instant, step: Int) -> Bool {
  now.scene.moves.last() is some(:refused(share)) and step == now.scene.journey.them() + rest(share)
}

fn ledge(pen: Pen, spot: Point, soaked: F64, boldness: F64) {
  for layer in 0..3 {
    (radius, seed) = (7.0 + F64(layer), spot.x + F64(layer * 2))
    blot(pen, Point(spot.x, spot.y + radius), radius, seed, indigo, 0.25 * soaked, stretch: 3.7)
  }

  line_shape(
    pen,
    "M{spot.x - 31.0} {spot.y + 2.0}q31 -2 62 0",
    4.5 * boldness,
    indigo.css(0.85 * soaked),
  )
}

// A pulse spreads in rings, and leaves a fingerprint so that it can still be counted afterward.
fn ripple(pen: Pen, center: Point, age: F64) {
  if age < 0.0 { return }

  glow(pen, center, 70.0, indigo, 0.6 * (1.0 - progress(age, 0.0, 0.6)))
  dot(pen, center, 12.0, indigo.css(0.2))
  for ring in 1..=3 {
    spread = progress(age, 0.0, 0.8)
    circle(pen, center, 22.0 * F64(ring) * ease_out(spread), 2.4, indigo.css(0.6 * (1.0 - spread)))
    circle(pen, center, 3.8 * F64(ring), 1.3, indigo.css(0.6))
  }
}

fn circle(pen: Pen, center: Point, radius: F64, width: F64, color: Str) {
  pen.begin_path()
  pen.arc(center.x, center.y, radius, 0, 2.0 * pi)
  brush.load(pen, width, color)
  pen.stroke()
}

fn handprint(pen: Pen, center: Point, firmness: F64) {
  glow(pen, center, 52.0, indigo, 0.3 * firmness)
  pen.save()
  pen.translate(center.x, center.y)
  pen.rotate(0.12)
  color = indigo.css(0.72 * firmness)
  brush.fill_shape(pen, "M-10 1Q1 -5 13 2Q14 14 7 21Q0 23 -7 20Q-12 12 -10 1Z", color)
  line_shape(pen, "M-14 9l-8 -9M-8 -5l-4 -16M-1 -6v-19M6 -5l4 -17M13 -2l7 -12", 5.4, color)
  pen.restore()
}
