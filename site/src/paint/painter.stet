// Puts the picture together, from the back to the front.
import browser
import ../rules/journey { Journey }
import ../rules/market { Place }
import ./blooms { Blooms }
import ./brush { Pen }
import ./buildings
import ./camels { Herd, Waking }
import ./camera { Camera, Frame }
import ./geometry { Point, Span, progress }
import ./instant { Instant }
import ./land
import ./lantern
import ./layout { Layout }
import ./parting
import ./pigments { Dusk, ink }
import ./shawl { Shawl }
import ./sheet { Sheet }
import ./sky { Sky }
import ./stains
import ./tally
import ./traveler

// What's kept from frame to frame, for one crossing.
pub type Painter {
  frame: Frame,
  pub readonly place: Place,
  layout: Layout,
  sky: Sky,
  land: Sheet,
  buildings: Sheet,
  herd: Herd,
  blooms: Blooms,
  pub readonly camera: Camera,
}

pub fn Painter.new(frame: Frame, place: Place, journey: Journey) -> Painter {
  layout = Layout(journey, height_seed(place))
  Painter {
    frame,
    place,
    layout,
    sky: Sky(frame, dusk_at(place)),
    land: land.paint(dusk_at(place)),
    buildings: buildings.paint(layout),
    herd: Herd(),
    blooms: Blooms(),
    camera: camera.following(frame, journey.you(), journey.them(), journey.gate()),
  }
}

pub fn Painter.resize(edit self, frame: Frame, now: Instant) {
  @frame = frame
  @sky = Sky(frame, dusk_at(@place))
  @camera = @wanted_camera(now)
}

// Paints every sheet afresh, and leaves the camera where it is.
pub fn Painter.repaint(edit self, now: Instant) {
  self = Painter { ..Painter(@frame, @place, now.scene.journey), camera: @camera }
}

fn height_seed(place: Place) -> Int {
  match place {
    :numbered(number) => number
    :drawn(seed, leg) => seed ^ leg
  }
}

// The sun sets a little further with each of the named crossings.
fn dusk_at(place: Place) -> Dusk {
  :numbered(number) = place else return Dusk { depth: 1.0 }
  Dusk { depth: progress(F64(number), 1.0, F64(market.chapter_count)) }
}

// Moves the camera this much of the way to where it should be, from 0 to 1.
pub fn Painter.follow(edit self, now: Instant, part: F64) {
  @camera = @camera.toward(@wanted_camera(now), part)
}

fn Painter.wanted_camera(self, now: Instant) -> Camera {
  journey = now.scene.journey
  near = camera.following(@frame, journey.you(), journey.them(), journey.gate())
  whole = camera.whole_crossing(@frame, journey.gate())
  match now.gaze {
    :travelers => near.toward(whole, parting.lift(now))
    // Rows are cut to and from, so meanwhile this camera stays with the travelers.
    :whole_crossing => if @folded_rows(now).is_empty() { whole } else { near }
    :dragged_to(x) => Camera { ..near, x }
  }
}

fn Painter.folded_rows(self, now: Instant) -> List<Camera> {
  if now.gaze == :whole_crossing { camera.folded(@frame, @layout.gate) } else { [] }
}

// A camera for each row of the picture.
pub fn Painter.rows(self, now: Instant) -> List<Camera> {
  folded = @folded_rows(now)
  if folded.is_empty() { [@camera] } else { folded }
}

pub fn Painter.draw(edit self, pen: Pen, now: Instant) {
  rows = @rows(now)
  tops = rows.map(row => row.on_screen(@frame, Point(0.0, camera.row_top)).y.round())
  for index, row in rows {
    top = if index == 0 { 0.0 } else { tops[index] }
    pen.save()
    pen.scale(F64(pen.canvas.width) / @frame.width, F64(pen.canvas.height) / @frame.height)
    brush.follow(pen, brush.box(0.0, top, @frame.width, tops.get(index + 1) else @frame.height))
    if rows.size > 1 { pen.clip() }
    @draw_row(pen, now, row, rows.size > 1)
    pen.restore()
  }
}

fn Painter.draw_row(edit self, pen: Pen, now: Instant, row: Camera, is_folded: Bool) {
  @sky.draw(pen, @frame, row)
  pen.fill_style = ink.css(1.0)
  pen.fill_rect(0, @frame.ground(), @frame.width, @frame.footer())

  origin = row.on_screen(@frame, Point(0.0, 0.0))
  pen.translate(origin.x, origin.y)
  pen.scale(row.zoom, row.zoom)
  seen = row.seen(@frame)

  // Rows are for planning, so their small marks are drawn larger than life.
  boldness = if is_folded { (0.75 / row.zoom).clamp(1.0, 2.4) } else { 1.0 }
  land.draw(pen, @land, seen)
  @draw_market(pen, now, seen)
  @draw_shawl(pen, now, seen, boldness)
  @blooms.draw(pen, @layout, now)
  if is_folded { tally.draw(pen, now, seen, boldness) }
  traveler.draw_choices(pen, @layout, now, boldness)
  traveler.draw(pen, @layout, now)
}

fn Painter.draw_market(self, pen: Pen, now: Instant, seen: Span) {
  journey = now.scene.journey
  woken = Waking { step: journey.you(), wakefulness: progress(now.since_landing(), 0.0, 0.2) }
  waking = if journey.standing() == :fallen { some(woken) } else { none }
  @herd.draw(pen, @layout, seen, now.time, waking)

  // Your path takes only the thinner of two washes of night, and the shawl takes neither.
  feet = traveler.feet_at(@layout, now)
  lantern.darken(pen, now, feet, 0.55)
  parting.draw_their_path(pen, now)
  @buildings.stamp(pen)
  lantern.darken(pen, now, feet, 0.27)
  lantern.shine(pen, now, feet)
}

fn Painter.draw_shawl(self, pen: Pen, now: Instant, seen: Span, boldness: F64) {
  lift = parting.lift(now)
  if lift == 1.0 { return }

  cloth = Shawl { gate: @layout.gate, time: now.time + 5.0 * lift, press: stains.press(now) }
  pen.save()
  pen.translate(0, -300.0 * lift)
  pen.global_alpha = 1.0 - lift * lift
  cloth.draw(pen, seen)
  stains.draw(pen, now, seen, boldness)
  parting.draw_shadow(pen, now)
  pen.restore()
}
