// Reads the picture back, pixel by pixel. A height is in the picture's own units, above the ground.
import test_tabs { BrowserTab, TestColor, css }
import ./paint/geometry { Point }

// In a window of 1280 by 800, a crossing of ten steps is centered, and the ground is at 604.
pub fn color(tab: BrowserTab, step: F64, height: F64) -> TestColor {
  zoom = 604.0 / 620.0
  tab.color_at(css("canvas"), 640.0 + (step - 5.0) * 84.0 * zoom, 604.0 - height * zoom)
}

// The steps before the gate that have such a color at this height.
pub fn steps(tab: BrowserTab, height: F64, matches: fn(TestColor) -> Bool) -> List<Int> {
  List.filled_by(10, step => step).filter(step => matches(color(tab, F64(step), height)))
}

pub fn is_indigo(pixel: TestColor) -> Bool { pixel.b > pixel.r + 15 }

pub fn footing(tab: BrowserTab) -> List<Int> { steps(tab, 288.0, is_indigo) }

pub fn gaps(tab: BrowserTab) -> List<Int> { steps(tab, 288.0, pixel => pixel.r > pixel.g + 70) }

// The cloth is warm, except where their hand or a pulse has pressed it.
pub fn pressed(tab: BrowserTab) -> List<Int> { steps(tab, 332.0, pixel => pixel.r < pixel.b + 16) }

// This looks just past the step, clear of the traveler and of the stroke that comes down there.
fn has_dust(tab: BrowserTab, step: Int, height: F64) -> Bool {
  pixel = color(tab, F64(step) + 0.2, height)
  pixel.r > pixel.b + 60
}

// The steps that have dust on the first roof, and those that have it on the shawl.
pub fn dust(tab: BrowserTab) -> (List<Int>, List<Int>) {
  yours = [3, 4].filter(step => has_dust(tab, step, 142.0))
  theirs = List.filled_by(10, step => step).filter(step => has_dust(tab, step, 307.0))
  (yours, theirs)
}

// At 390 by 844, 30 steps are folded into three rows of 12, and the last row ends at 648.
pub fn in_rows(step: Int, height: F64) -> Point {
  zoom = 32.5 / 84.0
  Point(32.5 * (F64(step % 12) + 0.5), 648.0 - zoom * (32.0 + 500.0 * F64(2 - step / 12) + height))
}

pub fn steps_in_rows(tab: BrowserTab, heights: [F64], matches: fn(TestColor) -> Bool) -> List<Int> {
  List.filled_by(30, step => step).filter(step => heights.any(height => {
    at = in_rows(step, height)
    matches(tab.color_at(css("canvas"), at.x, at.y))
  }))
}
