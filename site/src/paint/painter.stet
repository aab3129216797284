// Puts the picture together, from the back to the front.
import browser
import ../rules/journey { Journey }
import ../rules/market { Number }
import ./blooms { Blooms }
import ./brush { Pen }
import ./buildings
import ./camels { Herd, Waking }
import ./camera { Camera, Frame }
import ./geometry { Point, progress }
import ./instant { Instant }
import ./land
import ./layout { Layout }
import ./parting
import ./pigments { Dusk, ink }
import ./shawl { Shawl }
import ./sheet { Sheet }
import ./sky { Sky }
import ./stains
import ./traveler

// What's kept from frame to frame, for one crossing in one size of window.
pub type Painter {
  pub readonly frame: Frame,
  pub readonly number: Number,
  layout: Layout,
  sky: Sky,
  land: Sheet,
  buildings: Sheet,
  herd: Herd,
  blooms: Blooms,
  pub readonly camera: Camera,
}

pub fn Painter.new(frame: Frame, number: Number, journey: Journey) -> Painter {
  layout = Layout(journey, number)
  dusk = Dusk { depth: progress(F64(number), 1.0, F64(market.chapters.size)) }
  Painter {
    frame,
    number,
    layout,
    sky: Sky(frame, dusk),
    land: land.paint(dusk),
    buildings: buildings.paint(layout),
    herd: Herd(),
    blooms: Blooms(),
    camera: camera.following(frame, journey.you(), journey.them(), journey.gate()),
  }
}

// Moves the camera for a frame that took this many seconds.
pub fn Painter.follow(edit self, now: Instant, seconds: F64) {
  journey = now.scene.journey
  near = camera.following(@frame, journey.you(), journey.them(), journey.gate())
  target = near.toward(camera.whole_crossing(@frame, journey.gate()), parting.lift(now))

  // A retry is instant, so it cuts back to the start.
  part = if now.scene.event == :started { 1.0 } else { 1.0 - (-3.5 * seconds).exp() }
  @camera = @camera.toward(target, part)
}

pub fn Painter.draw(edit self, pen: Pen, now: Instant) {
  pen.save()
  pen.scale(F64(pen.canvas.width) / @frame.width, F64(pen.canvas.height) / @frame.height)
  @sky.draw(pen, @frame, @camera)
  pen.fill_style = ink.css(1.0)
  pen.fill_rect(0, @frame.ground(), @frame.width, @frame.footer())

  origin = @camera.on_screen(@frame, Point(0.0, 0.0))
  pen.translate(origin.x, origin.y)
  pen.scale(@camera.zoom, @camera.zoom)
  land.draw(pen, @land, @camera.seen(@frame))
  parting.draw_their_path(pen, now)
  @draw_market(pen, now)
  @draw_shawl(pen, now)
  @blooms.draw(pen, @layout, now)
  traveler.draw_choices(pen, @layout, now)
  traveler.draw(pen, @layout, now)
  pen.restore()
}

fn Painter.draw_market(self, pen: Pen, now: Instant) {
  journey = now.scene.journey
  woken = Waking { step: journey.you(), wakefulness: progress(now.since_landing(), 0.0, 0.2) }
  waking = if journey.standing() == :fallen { some(woken) } else { none }
  @herd.draw(pen, @layout, @camera.seen(@frame), now.time, waking)
  @buildings.stamp(pen)
}

fn Painter.draw_shawl(self, pen: Pen, now: Instant) {
  lift = parting.lift(now)
  if lift == 1.0 { return }

  cloth = Shawl { gate: @layout.gate, time: now.time + 5.0 * lift, press: stains.press(now) }
  pen.save()
  pen.translate(0, -300.0 * lift)
  pen.global_alpha = 1.0 - lift * lift
  cloth.draw(pen, @camera.seen(@frame))
  stains.draw(pen, now, @camera.seen(@frame))
  parting.draw_shadow(pen, now)
  pen.restore()
}
