// The canvas, which fills the window.
import browser
import ./paint/backdrop
import ./paint/camera { Frame }

pub var frame = window_frame()

fn window_frame() -> Frame {
  (width, height) = Window.size()
  Frame { width: F64(max(width, 1)), height: F64(max(height, 1)) }
}

fn animate(canvas: HTMLCanvasElement) {
  pen = canvas.get_context("2d") else return
  loop {
    @frame = window_frame()
    canvas.width = @frame.width
    canvas.height = @frame.height
    pen.draw_image(backdrop.paint(@frame, 0.0), 0, 0)
    await Window.wait_for(["resize"])
  }
}

pub view Stage() {
  <canvas role="img" aria-label="The market at dusk" on.mount={await animate(element)}></canvas>
}
