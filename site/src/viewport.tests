// The canvas fills the window.
import test_tabs { css, wait }
import ./helpers { open_game }

with test_tabs

test "the picture sharpens when its window is moved to a sharper screen" {
  tab = open_game()
  tab.resize(1280, 800, pixel_ratio: 2.0)
  wait(300ms)
  expect tab.attribute(css("canvas"), "width") == some("2560")
}

test "the canvas follows each change of window or screen, up to twice the window's pixels" {
  set_time_limit(120s)
  tab = open_game()
  for (width, height, ratio, pixels) in [
    (600, 400, 1.0, "600 by 400"),
    (600, 400, 1.5, "900 by 600"),
    (600, 400, 3.0, "1200 by 800"),
    (400, 600, 3.0, "800 by 1200"),
    (400, 600, 1.0, "400 by 600"),
  ] {
    tab.resize(width, height, pixel_ratio: ratio)
    wait(300ms)
    sides = ["width", "height"].map(side => tab.attribute(css("canvas"), side) else "")
    expect sides.join(" by ") == pixels
  }
}
