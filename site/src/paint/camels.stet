// The camels, who sleep wherever there's no wall.
import browser
import ./brush { Pen, fill_shape, graded, line_shape }
import ./geometry { Point, Span, mix, x_of }
import ./layout { Layout }
import ./pigments { Pigment, cotton, ink, madder, plum }
import ./sheet { Sheet }

const body =
  "M-42 0C-51 -8 -49 -23 -38 -29C-27 -35 -21 -55 -6 -55C8 -55 13 -40 23 -33C33 -27 36 -12 32 0Z"

const neck_and_head = "M-6 -14C6 -8 16 -3 20 -14C23 -22 21 -33 26 -39L24 -46L31 -42C37 -44 43 -40 51 -38C57 -36 57 -29 52 -28C46 -26 41 -29 37 -27C35 -16 38 0 27 9C18 16 4 14 -6 11Z"

const folded_legs =
  "M-36 -22C-22 -25 -14 -13 -13 -5L-38 -2M10 -19C13 -10 22 -8 31 -5L8 -2M-46 -19Q-53 -11 -49 -3"

// Owners daub their camels on the flank.
const daubs: List<Text> = [
  "M-12 -38l9 10m0 -10l-9 10",
  "M-11 -39v11m7 -11v11",
  "M-13 -29l5 -10l5 10",
]

const kinds = 7

// Each kind of sleeping camel is painted once, near and far.
pub type Herd { near: List<Sheet>, far: List<Sheet> }

// The camel that you've landed on, who lifts her head as `wakefulness` goes from 0 to 1.
pub data Waking { step: Int, wakefulness: F64 }

pub fn Herd.new() -> Herd {
  Herd {
    near: List.filled_by(kinds, kind => sleeper(kind, 0.0)),
    far: List.filled_by(kinds, kind => sleeper(kind, 0.55)),
  }
}

pub fn Herd.draw(self, pen: Pen, layout: Layout, seen: Span, time: F64, waking: Waking?) {
  steps =
    List.filled_by(layout.gate + 10, i => i - 4).filter(step => seen.is_near(x_of(step), 90.0))
  for step in steps.filter(it => it % 3 != 0) {
    @far[(step * 3).floor_mod(kinds)].stamp(pen, x: x_of(step) + 40.0, y: -30.0)
  }

  for step in steps.filter(it => has_camel(layout, it)) {
    breath = (time * 1.1 + F64(step) * 2.4).sin()
    pen.save()
    pen.translate(x_of(step), 4.0 + 4.0 * (F64(step) * 2.9).sin())
    pen.scale(1, 1.0 + 0.025 * breath)
    if waking is some(woken) and woken.step == step {
      pose(pen, step.floor_mod(kinds), 0.0, woken.wakefulness)
    } else {
      @near[step.floor_mod(kinds)].stamp(pen)
    }

    pen.restore()
  }
}

// Every gap has a camel to fall on, and some of the roofs have one beneath them.
fn has_camel(layout: Layout, step: Int) -> Bool {
  terrace = layout.terrace_at(step) else return step != layout.gate
  terrace.is_roof and step != terrace.first
}

fn sleeper(kind: Int, distance: F64) -> Sheet {
  sheet = Sheet(Point(-70.0, -64.0), Point(70.0, 8.0))
  pose(sheet.pen, kind, distance, 0.0)
  sheet
}

// `distance`, from 0 to 1, makes a camel smaller and hazier.
fn pose(pen: Pen, kind: Int, distance: F64, wakefulness: F64) {
  quirk = (F64(kind) * 2.1).sin()
  size = mix(0.86, 0.2, distance)
  facing = if kind < 4 { 1.0 } else { -1.0 }
  coat = Pigment(0xd8a878)
    .mixed(Pigment(0x966448), F64(kind * 3 % kinds) / F64(kinds))
    .mixed(plum, 0.08 + distance)
  droop = mix(0.12 + 0.2 * quirk, -0.35, wakefulness)
  pen.scale(size * facing * 0.8, size)

  // A camel shifts as she wakes, which brings her hump under your feet.
  pen.translate(mix(-14.0, 4.0, wakefulness), 0)
  camel(pen, coat, daubs[kind % daubs.size], droop, wakefulness > 0.3)
}

fn camel(pen: Pen, coat: Pigment, daub: Str, droop: F64, is_awake: Bool) {
  shading = [coat.css(1.0), coat.mixed(plum, 0.5).css(1.0)]
  fill_shape(pen, "M-52 0a56 6 0 1 0 112 0a56 6 0 1 0 -112 0", ink.css(0.25))
  pen.fill_style = graded(pen, -50.0, 0.0, shading)
  pen.fill(Path2D(body))
  line_shape(pen, folded_legs, 1.5, ink.css(0.35))
  line_shape(pen, daub, 2.2, madder.css(0.5))

  pen.translate(24, -18)
  pen.rotate(droop)
  pen.fill_style = graded(pen, -32.0, 18.0, shading)
  pen.fill(Path2D(neck_and_head))
  line_shape(pen, "M34 -36q3 3 6 0M47 -31h7", 1.2, ink.css(0.7))
  if is_awake {
    brush.dot(pen, Point(37.0, -36.0), 3.4, cotton.css(1.0))
    brush.dot(pen, Point(36.0, -36.5), 1.8, ink.css(1.0))
  }
}
