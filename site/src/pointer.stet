// The pointer on the picture, which aims at a step or drags the view.
import extra/gestures { Pointers }
import ./clicks
import ./game
import ./hands
import ./paint/geometry { Point, x_of }
import ./play
import ./rules/crossing { Share }
import ./viewport

var pointers = Pointers()

// The share that would carry you to the step at this pixel.
fn share_at(pixel: Point) -> Share? {
  step = try viewport.step_at(pixel)
  Share.of(step - game.current.journey.you())
}

pub live pointed_share: Share? = match play.pointing {
  :nothing => none
  :hand(share) => share
  :pixel(pixel) => share_at(pixel)
}

// The share that a click would offer, or else the one that Enter would.
pub fn aim() -> Share? { @pointed_share else hands.focused() }

pub fn press(event: PointerEvent) { @pointers.press(event) }

pub fn move(event: PointerEvent) {
  if @pointers.move(event) is some(motion) { drag_by(motion.dx) }
  play.point_at(:pixel(Point(event.x, event.y)))
}

fn drag_by(pixels: F64) {
  from = if play.gaze is :dragged_to(x) { x } else { viewport.last_camera.x }
  to = from - pixels / viewport.last_camera.zoom
  play.look(:dragged_to(to.clamp(0.0, x_of(game.current.journey.gate()))))
}

pub fn lift(event: PointerEvent) {
  is_tap = @pointers.lift(event)
  clicks.lift_from_path(event, is_tap, share_at(Point(event.x, event.y)))
}

pub fn cancel(event: PointerEvent) { @pointers.cancel(event) }

// The browser's menu takes a mouse button's release, which would leave a drag going on.
pub fn release_for_menu(event: PointerEvent) {
  if not event.touch { @pointers = Pointers() }
}
