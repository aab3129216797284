// The walls, the shade roofs and the gate, which are painted once for each crossing.
import browser
import random { Rng }
import ./brush { Pen, between, blot, box, graded, line, wash }
import ./geometry { Point, mix, step_width, x_of }
import ./layout { Layout, Terrace, gate_floor, their_floor }
import ./pigments { Pigment, cotton, ink, lamplight, madder, plum, sand, umber }
import ./sheet { Sheet }

const awning_dyes: List<Pigment> = [madder, Pigment(0x3f8478), Pigment(0xc9643c)]

pub fn paint(layout: Layout) -> Sheet {
  var rng = random.new(layout.gate)
  sheet = Sheet(Point(-60.0, -480.0), Point(x_of(layout.gate) + 120.0, 30.0))
  pen = sheet.pen
  gatehouse(pen, edit rng, x_of(layout.gate))
  for terrace in layout.terraces {
    left = x_of(terrace.first) - step_width * 0.45
    right = x_of(terrace.last) + step_width * 0.45
    if terrace.is_roof {
      shade_roof(pen, edit rng, left, right, terrace.top)
    } else {
      wall(pen, edit rng, left, right, terrace.top, sand)
    }
  }

  sheet.granulate(edit rng)
  sheet
}

fn wall(pen: Pen, edit rng: Rng, left: F64, right: F64, top: F64, plaster: Pigment) {
  shadow = [
    Point(left, -2.0),
    Point(right, -2.0),
    Point(right + 34.0, 20.0),
    Point(left + 18.0, 20.0),
  ]
  wash(pen, edit rng, shadow, ink, 0.16, bleed: 4.0)

  face = [
    Point(left + 2.0, top),
    Point(right - 2.0, top),
    Point(right + 1.0, 0.0),
    Point(left - 1.0, 0.0),
  ]
  wash(pen, edit rng, face, plaster, 1.6, bleed: 2.6)
  pen.save()
  pen.clip()
  for _ in 0..((right - left) * -top / 420.0).to_int_clamped() {
    stain = Point(between(edit rng, left, right), between(edit rng, top, 0.0))
    blot(
      pen,
      stain,
      between(edit rng, 10.0, 30.0),
      stain.x,
      [cotton, madder, umber][rng.below(3)],
      0.07,
    )
  }

  stonework(pen, edit rng, left, right, top)
  pen.fill_style = graded(pen, top, 0.0, [plum.css(0.0), plum.css(0.25), plum.css(0.75)])
  pen.fill_rect(left - 5.0, top, right - left + 10.0, 5.0 - top)
  pen.restore()
  wash(pen, edit rng, box(left + 2.0, top + 6.0, right - 2.0, top + 12.0), umber, 0.2)
  wash(
    pen,
    edit rng,
    box(left - 1.0, top, right + 1.0, top + 7.0),
    Pigment(0xffdfae),
    1.1,
    bleed: 1.4,
  )
}

// Stones show where the plaster has worn, which is mostly near the ground.
fn stonework(pen: Pen, edit rng: Rng, left: F64, right: F64, top: F64) {
  for course in 1..(-top / 13.0).to_int_clamped() {
    y = -13.0 * F64(course)
    var x = left - between(edit rng, 0.0, 14.0)
    while x < right {
      long = between(edit rng, 14.0, 26.0)
      if rng.chance(mix(0.65, 0.12, y / top)) {
        wash(pen, edit rng, box(x, y, x + long, y + 9.0), umber, 0.13)
      }

      x += long + 3.0
    }
  }
}

fn shade_roof(pen: Pen, edit rng: Rng, left: F64, right: F64, top: F64) {
  wood = Pigment(0xa8775a).css(1.0)
  for (x, inward) in [(left + 5.0, 16.0), (right - 5.0, -16.0)] {
    bend = Point(x + between(edit rng, -3.0, 3.0), top * 0.6)
    line(pen, [Point(x, top + 4.0), bend, Point(x + between(edit rng, -3.0, 3.0), 0.0)], 3.6, wood)
    line(pen, [bend, Point(x + inward, top + 6.0)], 2.2, wood)
  }

  dye = awning_dyes[rng.below(awning_dyes.size)]
  stripes = ((right - left) / 30.0).to_int_clamped() * 2 + 1
  wide = (right - left) / F64(stripes)
  for stripe in 0..stripes {
    (x, hem) = (left + wide * F64(stripe), top + between(edit rng, 18.0, 22.0))
    flap = [
      Point(x, top),
      Point(x + wide, top),
      Point(x + wide, hem),
      Point(x + wide / 2.0, hem + 6.0),
      Point(x, hem),
    ]
    wash(
      pen,
      edit rng,
      flap,
      if stripe % 2 == 0 { dye } else { cotton.mixed(sand, 0.5) },
      1.2,
      bleed: 1.4,
    )
  }

  wash(
    pen,
    edit rng,
    box(left - 2.0, top, right + 2.0, top + 4.0),
    Pigment(0xffdfae),
    1.1,
    bleed: 1.2,
  )
}

// One tower with two doors, since the gate stands across both paths.
fn gatehouse(pen: Pen, edit rng: Rng, x: F64) {
  top = -448.0
  limewash = cotton.mixed(sand, 0.4)
  for tooth in -2..=2 {
    middle = x + 19.0 * F64(tooth)
    wash(
      pen,
      edit rng,
      [Point(middle - 9.0, top + 2.0), Point(middle, top - 20.0), Point(middle + 9.0, top + 2.0)],
      limewash,
      1.4,
      bleed: 1.2,
    )
  }

  wall(pen, edit rng, x - 47.0, x + 47.0, top, limewash)
  doorway(pen, Point(x, gate_floor))
  doorway(pen, Point(x, their_floor))
  brush.glow(pen, Point(x, top + 26.0), 44.0, lamplight, 0.9)
  brush.dot(pen, Point(x, top + 26.0), 8.0, umber.css(0.8))
  brush.dot(pen, Point(x, top + 26.0), 5.5, "#fff6d8")
}

fn doorway(pen: Pen, sill: Point) {
  arch = "M-27 0V-58C-27 -78 -10 -84 0 -96C10 -84 27 -78 27 -58V0Z"
  pen.save()
  pen.translate(sill.x, sill.y)
  brush.glow(pen, Point(0.0, -40.0), 110.0, lamplight, 0.4)
  brush.line_shape(pen, arch, 9.0, madder.mixed(umber, 0.4).css(0.85))
  pen.fill_style = graded(pen, -96.0, 0.0, ["#ffcf7d", "#fff6dc"])
  pen.fill(Path2D(arch))
  brush.line_shape(pen, "M-46 4H46", 7.0, umber.css(0.9))
  pen.restore()
}
