// The canvas, which fills the window.
import browser
import ./paint/painter { Painter }
import ./paint/instant { Instant }
import ./play
import ./words
import ./paint/camera { Frame }

pub var frame = window_frame()
var opened = Clock.monotonic()

fn window_frame() -> Frame {
  (width, height) = Window.size()
  Frame { width: F64(max(width, 1)), height: F64(max(height, 1)) }
}

fn animate(canvas: HTMLCanvasElement) {
  pen = canvas.get_context("2d") else return
  loop {
    @frame = window_frame()
    sharpness = min(window.device_pixel_ratio, 2.0)
    canvas.width = @frame.width * sharpness
    canvas.height = @frame.height * sharpness
    await paint_until_changed(pen)
  }
}

// Draws frames until the window's size or the crossing changes, which takes a new Painter.
fn paint_until_changed(pen: CanvasRenderingContext2D) {
  var painter = Painter(@frame, play.current.number, play.current.journey)
  var last_frame = Clock.monotonic()
  while painter.frame == window_frame() and painter.number == play.current.number {
    now = Instant {
      scene: play.current,
      time: play.seconds_since(@opened),
      age: play.seconds_since(play.event_began),
      aim: play.aim,
    }

    painter.follow(now, play.seconds_since(last_frame))
    last_frame = Clock.monotonic()
    painter.draw(pen, now)
    _ = await Window.next_frame()
  }
}

pub view Stage() {
  <canvas
    role="img"
    aria-label={words.places(play.settled)}
    on.mount={await animate(element)}
  ></canvas>
}
