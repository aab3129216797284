// The canvas, which fills the window.
import browser
import ./paint/painter { Painter }
import ./play
import ./words
import ./paint/camera { Frame }

pub var frame = window_frame()

fn window_frame() -> Frame {
  (width, height) = Window.size()
  Frame { width: F64(max(width, 1)), height: F64(max(height, 1)) }
}

fn animate(canvas: HTMLCanvasElement) {
  pen = canvas.get_context("2d") else return
  loop {
    @frame = window_frame()
    sharpness = min(window.device_pixel_ratio, 2.0)
    canvas.width = @frame.width * sharpness
    canvas.height = @frame.height * sharpness
    painter = Painter(@frame, play.current.number, play.current.journey)
    while painter.frame == window_frame() {
      now = await Window.next_frame()
      painter.draw(pen, now / 1000.0)
    }
  }
}

pub view Stage() {
  <canvas
    role="img"
    aria-label={words.places(play.settled)}
    on.mount={await animate(element)}
  ></canvas>
}
