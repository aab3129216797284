// The canvas, which fills the window.
import browser
import ./paint/painter { Painter }
import ./paint/instant { Instant }
import ./play
import ./rules/crossing { Share }
import ./words
import ./paint/camera { Camera, Frame }
import ./paint/geometry { Point, step_width }

pub var frame = window_frame()
var opened = Clock.monotonic()
var last_camera = Camera { x: 0.0, zoom: 1.0 }

fn window_frame() -> Frame {
  (width, height) = Window.size()
  Frame { width: F64(max(width, 1)), height: F64(max(height, 1)) }
}

fn animate(canvas: HTMLCanvasElement) {
  pen = canvas.get_context("2d") else return
  loop {
    @frame = window_frame()
    sharpness = min(window.device_pixel_ratio, 2.0)
    canvas.width = @frame.width * sharpness
    canvas.height = @frame.height * sharpness
    await paint_until_changed(pen)
  }
}

// Draws frames until the window's size or the crossing changes, which takes a new Painter.
fn paint_until_changed(pen: CanvasRenderingContext2D) {
  var painter = Painter(@frame, play.current.number, play.current.journey)
  var last_frame = Clock.monotonic()
  while painter.frame == window_frame() and painter.number == play.current.number {
    now = Instant {
      scene: play.current,
      time: play.seconds_since(@opened),
      age: play.seconds_since(play.event_began),
      aim: play.aim,
    }

    painter.follow(now, play.seconds_since(last_frame))
    last_frame = Clock.monotonic()
    painter.draw(pen, now)
    @last_camera = painter.camera
    _ = await Window.next_frame()
  }
}

// The share that would carry you to the step under the pointer, if that's between shawl and ground.
fn share_under(event: PointerEvent) -> Share? {
  point = @last_camera.in_picture(@frame, Point(event.x, event.y))
  if not (-220.0 < point.y < 0.0) { return none }
  Share.of((point.x / step_width).round().to_int_clamped() - play.current.journey.you())
}

pub view Stage() {
  <canvas
    role="img"
    aria-label={words.places(play.settled)}
    class.aiming={play.aim is not none}
    on.pointermove={play.aim_at(share_under(event))}
    on.pointerleave={play.aim_at(none)}
    on.click={if share_under(event) is some(share) and event.click_count != 2 { play.offer(share) }}
    on.mount={await animate(element)}
  ></canvas>
}
