// Each agreed leap is a stroke of wet paint, which spreads and then dries.
import browser
import math { pi }
import random
import ../rules/crossing { Share, rest }
import ../scene { clasp_time, landing_time }
import ./brush { Pen, between, blot, dot, glow }
import ./geometry { Point, ease_out, mix, progress }
import ./instant { Arc, Instant, flown }
import ./layout { Layout, their_spot }
import ./parting
import ./pigments { Pigment, cotton, indigo, ochre, sand }
import ./sheet { Sheet }

const drying_time = 3.0

// `undertone` is the color that separates out of the pigment as it spreads.
data Paint { pigment: Pigment, undertone: Pigment }

const your_paint = Paint { pigment: ochre, undertone: Pigment(0xf07c2c) }
const their_paint = Paint { pigment: indigo, undertone: Pigment(0x3f6fd0) }

// Indigo would be lost against the dusk, so it pales as the shawl leaves.
const their_pale_paint = Paint { pigment: Pigment(0xa3aeff), undertone: Pigment(0x5b78f0) }

// A stroke that has dried is kept on a sheet, since painting them all in each frame is too slow.
pub type Blooms { dried: List<DriedStroke> }
type DriedStroke { arc: Arc, paint: Paint, sheet: Sheet }

pub fn Blooms.new() -> Blooms { Blooms { dried: [] } }

pub fn Blooms.draw(edit self, pen: Pen, layout: Layout, now: Instant) {
  taken = now.scene.journey.taken
  if taken.is_empty() { @dried.clear() }

  // The last try is left as a pencil line, as a reminder of what didn't work.
  for arc in your_arcs(layout, now.scene.last_try) {
    brush.line(pen, List.filled_by(17, i => arc.at(F64(i) / 16.0)), 1.2, cotton.css(0.3))
  }

  @strokes(pen, now, their_arcs(taken), their_paint)
  if parting.lift(now) > 0.0 {
    pen.global_alpha = 0.8 * parting.lift(now)
    @strokes(pen, now, their_arcs(taken), their_pale_paint)
    pen.global_alpha = 1
  }

  @strokes(pen, now, your_arcs(layout, taken), your_paint)
}

fn Blooms.strokes(edit self, pen: Pen, now: Instant, arcs: [Arc], paint: Paint) {
  for leap, arc in arcs {
    age = now.age_of_leap(leap)
    if age < drying_time { bloom(pen, arc, age, paint) } else { @dry(arc, paint).stamp(pen) }
  }
}

fn Blooms.dry(edit self, arc: Arc, paint: Paint) -> Sheet {
  if @dried.first_where(it => it.arc == arc and it.paint == paint) is some(kept) {
    return kept.sheet
  }

  margin = 50.0
  lowest = max(arc.from.y, arc.to.y)
  sheet = Sheet(
    Point(arc.from.x - margin, arc.at(0.5).y - margin),
    Point(arc.to.x + margin, lowest + margin),
  )
  bloom(sheet.pen, arc, drying_time, paint)
  @dried.push(DriedStroke { arc, paint, sheet })
  sheet
}

fn their_arcs(taken: [Share]) -> List<Arc> {
  var arcs = List<Arc>(), step = 0
  for share in taken {
    arcs.push(Arc { from: their_spot(step), to: their_spot(step + rest(share)) })
    step += rest(share)
  }

  arcs
}

fn your_arcs(layout: Layout, taken: [Share]) -> List<Arc> {
  var arcs = List<Arc>(), step = 0
  for share in taken {
    arcs.push(Arc { from: layout.your_spot(step), to: layout.your_spot(step + share) })
    step += share
  }

  arcs
}

fn bloom(pen: Pen, arc: Arc, age: F64, paint: Paint) {
  var rng = random.new((arc.from.x * 31.0 + arc.to.x + arc.to.y).to_int_clamped())
  wetness = 1.0 - progress(age, landing_time, drying_time)
  pools = ((arc.to.x - arc.from.x) / 17.0).to_int_clamped() + 3
  for pool in 0..pools {
    part = (F64(pool) + rng.float()) / F64(pools)
    spread = ease_out(progress(age - mix(clasp_time, landing_time, part), 0.0, 1.2))
    radius = between(edit rng, 6.0, 26.0) * (0.4 + 0.6 * (pi * part).sin()) * spread
    center = Point(arc.at(part).x, arc.at(part).y + between(edit rng, -5.0, 11.0))
    pooled = if rng.chance(0.4) { paint.undertone } else { paint.pigment }
    blot(pen, center, radius, center.x, pooled, 0.17 + 0.12 * wetness, stretch: 1.3)

    spatter = Point(
      center.x + between(edit rng, -20.0, 20.0),
      center.y + between(edit rng, -36.0, 36.0) * spread,
    )
    dot(pen, spatter, between(edit rng, 0.4, 1.7) * spread, paint.pigment.css(0.55))
  }

  for width in [8.0, 4.5, 1.8] {
    brush.fill(
      pen,
      stroke_outline(arc, flown(age), width),
      paint.pigment.css(0.27 + 0.18 * wetness),
    )
  }

  dust(pen, arc.to, age - landing_time)
}

// The brush presses hardest in the middle of its stroke, and trembles a little.
fn stroke_outline(arc: Arc, painted: F64, width: F64) -> List<Point> {
  var upper = List<Point>(), lower = List<Point>()
  for i in 0..=24 {
    part = painted * F64(i) / 24.0
    middle = arc.at(part)
    half = width * (pi * part).sin() * (1.0 + 0.25 * (middle.x / 13.0 + width).sin())
    upper.push(Point(middle.x, middle.y - half))
    lower.push(Point(middle.x, middle.y + half))
  }

  upper + lower.reversed()
}

fn dust(pen: Pen, landing: Point, age: F64) {
  if not (0.0 < age < 1.5) { return }

  risen = ease_out(age / 1.5)
  thickness = 1.0 - age / 1.5
  for puff in -4..=4 {
    lift = 15.0 + 10.0 * (F64(puff) * 2.4).sin()
    center = Point(landing.x + 12.0 * F64(puff) * risen, landing.y - 3.0 - lift * risen)
    glow(pen, center, 12.0 + 20.0 * risen, sand, 0.6 * thickness)
    blot(pen, center, 4.0 + 9.0 * risen, F64(puff), Pigment(0xc4834e), 0.35 * thickness)
  }
}
