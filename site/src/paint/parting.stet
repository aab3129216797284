// At the gate, the lamp throws their shadow on the cloth. Then the wind takes the shawl, and shows
// the path that they came by, with nobody on it.
import browser
import ./brush { Pen, blot, box, glow }
import ./geometry { Point, ease, progress }
import ./instant { Instant }
import ./layout { their_spot }
import ./pigments { Pigment, indigo, lamplight }

const robe_and_head = "M-21 0C-17 -22 -19 -44 -12 -56C-9 -60 -11 -63 -11 -69C-11 -83 8 -84 9 -70C9 -65 7 -61 10 -57C18 -48 16 -22 23 0Z"
const open_hand = "M-1 -27l-7 -6M-1 -28l-3 -10M0 -28v-11M1 -28l4 -9M1 -25l7 -3"

fn since_arrival(now: Instant) -> F64 {
  if now.scene.journey.standing() == :arrived { now.since_landing() } else { 0.0 }
}

// How far the shawl has blown away, from 0 to 1.
pub fn lift(now: Instant) -> F64 { ease(progress(since_arrival(now), 2.2, 4.6)) }

pub fn draw_shadow(pen: Pen, now: Instant) {
  clearness = ease(progress(since_arrival(now), 0.2, 1.0)) * (1.0 - progress(lift(now), 0.0, 0.12))
  if clearness == 0.0 { return }

  feet = their_spot(now.scene.journey.gate())
  shade = lamplight.mixed(indigo, 0.75).css(clearness)
  pen.save()
  pen.translate(feet.x, feet.y)
  pen.scale(-1, 1)
  glow(pen, Point(0.0, -40.0), 130.0, lamplight, clearness)
  pen.shadow_color = shade
  pen.shadow_blur = 12
  brush.fill_shape(pen, robe_and_head, shade)
  brush.line_shape(pen, "M-9 -51L-25 -45", 8.0, shade)
  pen.translate(-26, -45)
  pen.rotate(-0.2 + 0.16 * (now.time * 4.0).sin())
  brush.line_shape(pen, "M0 0V-26", 5.5, shade)
  brush.line_shape(pen, open_hand, 2.0, shade)
  pen.restore()
}

pub fn draw_their_path(pen: Pen, now: Instant) {
  if lift(now) == 0.0 { return }

  pen.save()
  pen.global_alpha = progress(lift(now), 0.0, 0.3)
  for step in 0..now.scene.journey.gate() {
    if now.scene.journey.feeling(step) == :footing { far_wall(pen, their_spot(step)) }
  }

  pen.restore()
}

fn far_wall(pen: Pen, top: Point) {
  brush.follow(pen, box(top.x - 39.0, top.y, top.x + 39.0, top.y + 110.0))
  pen.fill_style =
    brush.graded(pen, top.y, top.y + 110.0, [indigo.css(0.85), indigo.css(0.4), indigo.css(0.0)])
  pen.fill()
  for stone in 0..6 {
    center = Point(top.x + 24.0 * (top.x + F64(stone) * 2.3).sin(), top.y + 16.0 + 9.0 * F64(stone))
    blot(pen, center, 4.0, center.x, Pigment(0x8f9cff), 0.2 - 0.025 * F64(stone), stretch: 2.6)
  }

  brush.line_shape(pen, "M{top.x - 38.0} {top.y + 2.0}h76", 5.0, "#b9c0ff")
}
