// The sky, which is painted once for each crossing and size of window.
import browser
import random { Rng }
import ./brush { Pen, between, dot, glow, graded, wash }
import ./camera { Camera, Frame }
import ./geometry { Point, mix }
import ./land { horizon }
import ./pigments { Dusk, Pigment, cotton, lamplight }
import ./sheet { Sheet }

// The sheet is in the window's pixels, and fits it when the camera is at its closest.
pub type Sky { sheet: Sheet, zenith: Pigment }

// The part of the picture that the sheet covers.
data Vista { width: F64, top: F64 }

pub fn Sky.new(frame: Frame, dusk: Dusk) -> Sky {
  var rng = random.new(5)
  zoom = frame.closest_zoom()
  vista = Vista { width: frame.width / zoom, top: -frame.ground() / zoom }
  bands = [
    dusk.tint(0x3d3a7c, 0x10143a), dusk.tint(0x94588c, 0x232660), dusk.tint(0xee8e6a, 0x54407c),
    dusk.tint(0xffd68c, 0xb8687a),
  ]

  sheet = Sheet(Point(0.0, 0.0), Point(frame.width, frame.ground()), sharpness: 1.0)
  pen = sheet.pen
  pen.translate(0, frame.ground())
  pen.scale(zoom, zoom)
  pen.fill_style = graded(pen, vista.top, horizon, bands.map(band => band.css(1.0)))
  pen.fill_rect(0, vista.top, vista.width, -vista.top)
  clouds(pen, edit rng, vista, bands)
  sun_and_stars(pen, edit rng, vista, dusk)
  sheet.granulate(edit rng)
  Sky { sheet, zenith: bands[0] }
}

// The horizon sinks as the camera draws back, and the sky goes down with it.
pub fn Sky.draw(self, pen: Pen, frame: Frame, camera: Camera) {
  drop = horizon * (camera.zoom - frame.closest_zoom()) - camera.rise
  @sheet.stamp(pen, y: drop)

  blended = drop + min(drop, 60.0) + 1.0
  pen.fill_style = graded(pen, drop + 0.5, blended, [@zenith.css(1.0), @zenith.css(0.0)])
  pen.fill_rect(0, 0, frame.width, blended)
}

// Each cloud takes its color from the band of sky below it.
fn clouds(pen: Pen, edit rng: Rng, vista: Vista, bands: [Pigment]) {
  for _ in 0..(vista.width / 40.0).to_int_clamped(16, 80) {
    depth = between(edit rng, 0.1, 0.99)
    (x, y) = (vista.width * rng.float(), mix(vista.top, horizon, depth))
    (long, tall) = (between(edit rng, 90.0, 280.0), between(edit rng, 7.0, 22.0))
    cloud = [
      Point(x - long, y),
      Point(x - long * 0.3, y - tall),
      Point(x + long * 0.4, y - tall * 0.8),
      Point(x + long, y - 4.0),
      Point(x, y + tall * 0.4),
    ]
    wash(pen, edit rng, cloud, bands[1 + (depth * 3.0).to_int_clamped(0, 2)], 0.1, bleed: 13.0)
  }
}

fn sun_and_stars(pen: Pen, edit rng: Rng, vista: Vista, dusk: Dusk) {
  sun = Point(vista.width * 0.24, horizon - 14.0 + 130.0 * dusk.depth)
  glow(pen, sun, 260.0, lamplight, 0.7 - 0.4 * dusk.depth)
  dot(pen, sun, 30.0, Pigment(0xfff3cf).css(0.95))
  for _ in 0..130 {
    depth = rng.float()
    star = Point(vista.width * rng.float(), mix(vista.top, horizon, depth))
    dot(
      pen,
      star,
      between(edit rng, 0.5, 1.4),
      cotton.css(max(0.0, 0.25 + 0.7 * dusk.depth - depth)),
    )
  }
}
