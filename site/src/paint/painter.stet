// Puts the picture together, from the back to the front.
import browser
import ../rules/journey { Journey }
import ../rules/market { Place }
import ./blooms { Blooms }
import ./brush { Pen }
import ./buildings
import ./camels { Herd, Waking }
import ./camera { Camera, Frame }
import ./geometry { Point, progress }
import ./instant { Instant }
import ./land
import ./lantern
import ./layout { Layout }
import ./parting
import ./pigments { Dusk, ink }
import ./shawl { Shawl }
import ./sheet { Sheet }
import ./sky { Sky }
import ./stains
import ./traveler

// What's kept from frame to frame, for one crossing.
pub type Painter {
  pub readonly frame: Frame,
  pub readonly place: Place,
  layout: Layout,
  sky: Sky,
  land: Sheet,
  buildings: Sheet,
  herd: Herd,
  blooms: Blooms,
  pub readonly camera: Camera,
}

pub fn Painter.new(frame: Frame, place: Place, journey: Journey) -> Painter {
  layout = Layout(journey, height_seed(place))
  Painter {
    frame,
    place,
    layout,
    sky: Sky(frame, dusk_at(place)),
    land: land.paint(dusk_at(place)),
    buildings: buildings.paint(layout),
    herd: Herd(),
    blooms: Blooms(),
    camera: camera.following(frame, journey.you(), journey.them(), journey.gate()),
  }
}

pub fn Painter.resize(edit self, frame: Frame, now: Instant) {
  @frame = frame
  @sky = Sky(frame, dusk_at(@place))
  @camera = @wanted_camera(now)
}

fn height_seed(place: Place) -> Int {
  match place {
    :numbered(number) => number
    :drawn(seed, leg) => seed ^ leg
  }
}

// The sun sets a little further with each of the named crossings.
fn dusk_at(place: Place) -> Dusk {
  :numbered(number) = place else return Dusk { depth: 1.0 }
  Dusk { depth: progress(F64(number), 1.0, F64(market.chapter_count)) }
}

// Moves the camera this much of the way to where it should be, from 0 to 1.
pub fn Painter.follow(edit self, now: Instant, part: F64) {
  @camera = @camera.toward(@wanted_camera(now), part)
}

fn Painter.wanted_camera(self, now: Instant) -> Camera {
  journey = now.scene.journey
  near = camera.following(@frame, journey.you(), journey.them(), journey.gate())
  whole = camera.whole_crossing(@frame, journey.gate())
  match now.gaze {
    :travelers => near.toward(whole, parting.lift(now))
    :whole_crossing => whole
    :dragged_to(x) => Camera { ..near, x }
  }
}

pub fn Painter.draw(edit self, pen: Pen, now: Instant) {
  pen.save()
  pen.scale(F64(pen.canvas.width) / @frame.width, F64(pen.canvas.height) / @frame.height)
  @sky.draw(pen, @frame, @camera)
  pen.fill_style = ink.css(1.0)
  pen.fill_rect(0, @frame.ground(), @frame.width, @frame.footer())

  origin = @camera.on_screen(@frame, Point(0.0, 0.0))
  pen.translate(origin.x, origin.y)
  pen.scale(@camera.zoom, @camera.zoom)
  land.draw(pen, @land, @camera.seen(@frame))
  @draw_market(pen, now)
  @draw_shawl(pen, now)
  @blooms.draw(pen, @layout, now)
  traveler.draw_choices(pen, @layout, now)
  traveler.draw(pen, @layout, now)
  pen.restore()
}

fn Painter.draw_market(self, pen: Pen, now: Instant) {
  journey = now.scene.journey
  woken = Waking { step: journey.you(), wakefulness: progress(now.since_landing(), 0.0, 0.2) }
  waking = if journey.standing() == :fallen { some(woken) } else { none }
  @herd.draw(pen, @layout, @camera.seen(@frame), now.time, waking)

  // Your path takes only the thinner of two washes of night, and the shawl takes neither.
  feet = traveler.feet_at(@layout, now)
  lantern.darken(pen, now, feet, 0.55)
  parting.draw_their_path(pen, now)
  @buildings.stamp(pen)
  lantern.darken(pen, now, feet, 0.27)
  lantern.shine(pen, now, feet)
}

fn Painter.draw_shawl(self, pen: Pen, now: Instant) {
  lift = parting.lift(now)
  if lift == 1.0 { return }

  cloth = Shawl { gate: @layout.gate, time: now.time + 5.0 * lift, press: stains.press(now) }
  pen.save()
  pen.translate(0, -300.0 * lift)
  pen.global_alpha = 1.0 - lift * lift
  cloth.draw(pen, @camera.seen(@frame))
  stains.draw(pen, now, @camera.seen(@frame))
  parting.draw_shadow(pen, now)
  pen.restore()
}
