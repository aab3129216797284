// The window, and the part of the market that it last showed.
import browser
import ./paint/camera { Camera, Frame }
import ./paint/geometry { Point, step_width }

pub var frame = window_frame()
var sharpness = screen_sharpness()

// The camera that follows the play, and one for each row of the picture.
pub var last_camera = Camera { x: 0.0, zoom: 1.0 }
var last_rows = List<Camera>()

fn window_frame() -> Frame {
  (width, height) = Window.size()
  Frame { width: F64(max(width, 1)), height: F64(max(height, 1)) }
}

fn screen_sharpness() -> F64 { min(window.device_pixel_ratio, 2.0) }

// Whether the window or its screen has changed since the canvas was fitted.
pub fn has_changed() -> Bool { @frame != window_frame() or @sharpness != screen_sharpness() }

pub fn fit(canvas: HTMLCanvasElement) {
  @frame = window_frame()
  @sharpness = screen_sharpness()
  canvas.width = @frame.width * @sharpness
  canvas.height = @frame.height * @sharpness
}

pub fn note_drawn(camera: Camera, take rows: List<Camera>) {
  @last_camera = camera
  @last_rows = rows
}

// The step of your path at this pixel, if that's between the shawl and the ground.
pub fn step_at(pixel: Point) -> Int? {
  points = @last_rows.map(row => row.in_picture(@frame, pixel))
  point = try points.first_where(it => -220.0 < it.y < 0.0)
  (point.x / step_width).round().to_int_clamped()
}
