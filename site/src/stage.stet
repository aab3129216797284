// The canvas, which fills the window.
import browser
import extra/gestures { Pointers, Taps }
import ./game
import ./hands
import ./paint/camera { Camera, Frame }
import ./paint/geometry { Point, step_width, x_of }
import ./paint/instant { Instant, Oil }
import ./paint/painter { Painter }
import ./play
import ./rules/crossing { Share }
import ./words

pub var frame = window_frame()
var sharpness = screen_sharpness()
var opened = Clock.monotonic()
var last_camera = Camera { x: 0.0, zoom: 1.0 }
var last_rows = List<Camera>()
var pointers = Pointers()
var taps = Taps()

// A browser whose graphics restart gives each canvas back blank, even those that are off the page.
var have_graphics_restarted = false

// The share under the pointer as it was last lifted, unless that ended a drag or a double tap.
var tapped: Share? = none

fn window_frame() -> Frame {
  (width, height) = Window.size()
  Frame { width: F64(max(width, 1)), height: F64(max(height, 1)) }
}

fn screen_sharpness() -> F64 { min(window.device_pixel_ratio, 2.0) }

fn prefers_stillness() -> Bool { Window.matches_media("(prefers-reduced-motion: reduce)") }

fn animate(canvas: HTMLCanvasElement) {
  pen = canvas.get_context("2d") else return
  canvas.on_contextrestored(_ => @have_graphics_restarted = true)
  fit_to_window(canvas)
  loop { await paint_crossing(pen) }
}

fn fit_to_window(canvas: HTMLCanvasElement) {
  @frame = window_frame()
  @sharpness = screen_sharpness()
  canvas.width = @frame.width * @sharpness
  canvas.height = @frame.height * @sharpness
}

// Draws frames until another crossing is opened.
fn paint_crossing(pen: CanvasRenderingContext2D) {
  var painter = Painter(@frame, game.current.place, game.current.journey)
  var last_frame = Clock.monotonic(), leaps_drawn = 0
  while painter.place == game.current.place {
    now = this_instant()
    if @have_graphics_restarted {
      @have_graphics_restarted = false
      painter.repaint(now)
    }

    if painter.frame != window_frame() or @sharpness != screen_sharpness() {
      fit_to_window(pen.canvas)
      painter.resize(@frame, now)
    }

    // The camera glides, except that a retry is instant and a drag keeps up with the finger.
    has_retried = now.scene.journey.taken.size < leaps_drawn
    cuts = has_retried or now.gaze is :dragged_to(_) or prefers_stillness()
    painter.follow(
      now,
      if cuts { 1.0 } else { 1.0 - (-3.5 * play.seconds_since(last_frame)).exp() },
    )
    last_frame = Clock.monotonic()
    painter.draw(pen, now)
    @last_camera = painter.camera
    @last_rows = painter.rows(now)
    leaps_drawn = now.scene.journey.taken.size
    _ = await Window.next_frame()
  }
}

fn this_instant() -> Instant {
  Instant {
    scene: game.current,
    time: if prefers_stillness() { 0.0 } else { play.seconds_since(@opened) },
    age: play.event_age(),
    aim: aim(),
    gaze: play.gaze,
    oil: game.current_walk.map(walked => Oil { before: walked.oil_before, left: walked.oil }),
  }
}

// The share that would carry you to the step at this pixel, if that's between shawl and ground.
fn share_at(pixel: Point) -> Share? {
  points = @last_rows.map(row => row.in_picture(@frame, pixel))
  point = try points.first_where(it => -220.0 < it.y < 0.0)
  Share.of((point.x / step_width).round().to_int_clamped() - game.current.journey.you())
}

live pointed_share: Share? = match play.pointing {
  :nothing => none
  :hand(share) => share
  :pixel(pixel) => share_at(pixel)
}

// The share that a click would offer, or else the one that Enter would.
pub fn aim() -> Share? { @pointed_share else hands.focused() }

fn drag_by(pixels: F64) {
  from = if play.gaze is :dragged_to(x) { x } else { @last_camera.x }
  to = from - pixels / @last_camera.zoom
  play.look(:dragged_to(to.clamp(0.0, x_of(game.current.journey.gate()))))
}

fn move_pointer(event: PointerEvent) {
  if @pointers.move(event) is some(motion) { drag_by(motion.dx) }
  play.point_at(:pixel(Point(event.x, event.y)))
}

fn lift_pointer(event: PointerEvent) {
  is_single_tap = @pointers.lift(event) and event.button == 0 and not @taps.is_double(event)
  @tapped = if is_single_tap { share_at(Point(event.x, event.y)) } else { none }
}

// An offer waits for the click, since Stet drops one that ends a double press on something else,
// such as a dialog that has just closed. And only a click says whether the browser counts it as a
// double one, which may be slower than a double tap.
fn click_path(event: PointerEvent) {
  if @tapped is some(share) and event.click_count != 2 { play.offer(share) }
}

// The browser's menu takes a mouse button's release, which would leave a drag going on.
fn release_for_menu(event: PointerEvent) {
  if not event.touch { @pointers = Pointers() }
}

pub view Stage() {
  <div role="presentation" on.click={click_path(event)}>
    <canvas
      role="img"
      aria-label={words.places(play.settled)}
      class.aiming={@pointed_share is not none}
      on.pointerdown={@pointers.press(event)}
      on.pointermove={move_pointer(event)}
      on.pointerup={lift_pointer(event)}
      on.pointercancel={@pointers.cancel(event)}
      on.contextmenu={release_for_menu(event)}
      on.pointerleave={play.point_at(:nothing)}
      on.mount={await animate(element)}
    ></canvas>
  </div>
}
