// Numbers the steps of both paths, so that they can be counted from one row to the next.
import browser
import ./brush { Pen }
import ./geometry { Point, Span, x_of }
import ./instant { Instant }
import ./parting
import ./pigments { Pigment, cotton, ink, lamplight, plum }

pub fn draw(pen: Pen, now: Instant, seen: Span, boldness: F64) {
  journey = now.scene.journey
  pen.font = "bold {17.0 * boldness}px 'Times New Roman', serif"
  pen.text_align = :center
  for step in 0..=journey.gate() {
    if not seen.is_near(x_of(step), 0.0) { continue }
    lift = parting.lift(now)
    number(pen, step, Point(x_of(step), -362.0), plum.mixed(cotton, lift), cotton.mixed(ink, lift))
    yours = if journey.holds_you(step) { lamplight } else { cotton.mixed(plum, 0.5) }
    number(pen, step, Point(x_of(step), 24.0), yours, ink)
  }
}

fn number(pen: Pen, step: Int, at: Point, pigment: Pigment, halo: Pigment) {
  brush.load(pen, 7.0, halo.css(0.6))
  pen.stroke_text("{step}", at.x, at.y)
  pen.fill_style = pigment.css(1.0)
  pen.fill_text("{step}", at.x, at.y)
}
