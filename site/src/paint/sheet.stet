// A canvas that's off the page, for what's painted once and then copied in each frame.
import browser
import random { Rng }
import ./brush { Pen }
import ./geometry { Point }

pub type Sheet { pub readonly pen: Pen, corner: Point, width: F64, height: F64 }

// The sheet covers the picture between two corners, with `sharpness` pixels to each unit.
pub fn Sheet.new(top_left: Point, bottom_right: Point, sharpness: F64 = 2.0) -> Sheet {
  (width, height) = (bottom_right.x - top_left.x, bottom_right.y - top_left.y)
  canvas = document.create_element("canvas")
  canvas.width = max(width * sharpness, 1.0)
  canvas.height = max(height * sharpness, 1.0)
  pen = canvas.get_context("2d") else panic("a new canvas has no 2D context")
  pen.scale(sharpness, sharpness)
  pen.translate(-top_left.x, -top_left.y)
  Sheet { pen, corner: top_left, width, height }
}

pub fn Sheet.stamp(self, onto: Pen, x: F64 = 0.0, y: F64 = 0.0) {
  onto.draw_image(@pen.canvas, @corner.x + x, @corner.y + y, @width, @height)
}

// Lets the tooth of the paper show through whatever has been painted.
pub fn Sheet.granulate(self, edit rng: Rng) {
  size = 160.0
  tile = Sheet(Point(0.0, 0.0), Point(size, size), sharpness: 1.0).pen
  for color in ["rgb(255 240 220 / 0.045)", "rgb(30 15 50 / 0.05)"] {
    tile.fill_style = color
    for _ in 0..2200 {
      tile.fill_rect(size * rng.float(), size * rng.float(), 1.7, 1.4)
    }
  }

  pen = @pen
  pen.save()
  pen.reset_transform()
  pen.global_composite_operation = :source_atop
  pen.fill_style = pen.create_pattern(tile.canvas, "repeat") else panic("a canvas makes no pattern")
  pen.fill_rect(0, 0, pen.canvas.width, pen.canvas.height)
  pen.restore()
}
