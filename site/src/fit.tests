// The words and buttons fit the window, and keep clear of the picture.
import test_tabs { BoundingBox, css, open_tab, wait }
import ./helpers {
  be_refused, choose, cross, expect_to_fit, gauge, hand, offer, open_game, says, set_out,
}
import ./paint/camera { Frame }
import ./paint/shawl
import ./rules/market

with test_tabs

test "on each screen, at each size, all the words and buttons are in view and apart" {
  set_time_limit(300s)
  tab = open_tab("/")
  tab.set_frame_rate(4)
  expect_to_fit(tab)
  for (keys, words) in [("4", "they squeeze back"), ("3142", "A shadow on the cloth")] {
    for key in keys.chars {
      tab.press("{key}")
      wait(800ms)
    }

    expect says(tab, words)
    expect_to_fit(tab)
  }

  choose(tab, "The Brokers' Shade")
  offer(tab, [2])
  expect says(tab, "you woke a camel")
  expect_to_fit(tab)
}

// style.css has the table of layouts. Its numbers have to match Frame.has_low_footer's, or some of
// these windows would get the wrong layout.
test "each size of window has its layout's hands, on a crossing, a lit walk and a dark one" {
  set_time_limit(180s)
  tab = set_out()
  be_refused(tab, 1, times: 14)
  for column, name in ["A Hand Under Cloth", "The Lantern Walk", "The Lantern Walk"] {
    choose(tab, name)
    if column == 2 { be_refused(tab, 1) }
    for (width, height, sizes) in [
      (720, 520, [76.0, 76.0, 76.0]),
      (719, 520, [48.0, 48.0, 48.0]),
      (440, 520, [48.0, 48.0, 48.0]),
      (439, 520, [48.0, 48.0, 34.0]),
      (380, 520, [48.0, 48.0, 34.0]),
      (379, 520, [48.0, 34.0, 34.0]),
      (439, 519, [48.0, 34.0, 34.0]),
      (440, 519, [48.0, 26.0, 26.0]),
      (720, 519, [48.0, 26.0, 26.0]),
    ] {
      tab.resize(width, height)
      wait(300ms)
      expect tab.bounding_box(css("#take-1 svg")).height == sizes[column]
    }
  }
}

test "the words and the offers fit a phone, either way up" {
  tab = open_game()
  tab.click(hand(4))
  for (width, height) in [(340, 640), (740, 340)] {
    tab.resize(width, height)
    wait(300ms)
    expect not tab.bounding_box(css(".told")).overlaps(tab.bounding_box(css(".offers")))
    for box in tab.bounding_boxes(css("button, .told, h1")) {
      expect box.x >= 0.0 and box.x + box.width <= F64(width) and box.y + box.height <= F64(height)
    }
  }
}

test "the way to the next crossing is in view in a window that's both narrow and short" {
  set_time_limit(120s)
  tab = open_game()
  offer(tab, [3, 1, 4, 2])
  tab.resize(375, 500)
  wait(300ms)
  box = tab.bounding_box("Next crossing")
  expect box.y + box.height <= 500.0
}

test "the gauge, the words and the buttons fit with 15 drops, with 1 and with none" {
  set_time_limit(300s)
  tab = set_out()
  for (refusals, drops) in [(0, "15 drops"), (14, "1 drop"), (1, "0 drops")] {
    be_refused(tab, 1, times: refusals)
    expect gauge(tab) == "Crossing 1, {drops}"
    expect_to_fit(tab)
  }

  offer(tab, [1])
  expect says(tab, "you woke a camel") and tab.is_visible("New walk")
  expect_to_fit(tab)

  // The title has no gauge, and keeps its own layout.
  tab.reload()
  expect gauge(tab) == "" and tab.count(css(".walking")) == 0
  tab.press("r")
  cross(tab, 1)
  expect says(tab, "the walk ends")
  expect_to_fit(tab)
}

test "on an upright phone with the lantern out, a refusal's words have room above and below" {
  set_time_limit(120s)
  tab = set_out()
  be_refused(tab, 1, times: 15)
  tab.resize(390, 844)
  wait(300ms)
  (button, hands) = (tab.bounding_box("New walk"), tab.bounding_box(css(".offers")))
  told = tab.bounding_box(css(".told"))
  expect says(tab, "they squeeze back")
  expect told.y - (button.y + button.height) >= 8.0 and hands.y - (told.y + told.height) >= 8.0
  expect button.y >= Frame { width: 390.0, height: 844.0 }.ground()
}

// At 320 by 320 the ground is at 124, and the picture is a fifth of its size.
test "in the smallest window, the handprint, the pulses and the stains are clear of the heading" {
  tab = open_game()
  tab.resize(320, 320, pixel_ratio: 2.0)
  tab.press("4")
  wait(2s)
  heading = tab.bounding_boxes(css("main > header, main > header *"))
  for (step, height) in [(0, 332.0), (1, 332.0), (2, 332.0), (1, 288.0), (2, 288.0)] {
    (x, y) = (160.0 + F64(step - 5) * 84.0 / 5.0, 124.0 - height / 5.0)
    mark = BoundingBox { x: x - 7.0, y: y - 7.0, width: 14.0, height: 14.0 }
    expect not heading.any(box => box.overlaps(mark))

    // Each mark is darker than the bare cloth.
    expect tab.color_at(css("canvas"), x, y).g < tab.color_at(css("canvas"), 135.0, y).g - 15
  }
}

// Every mark is below the top hem, which is highest when the camera is at its closest. The sizes
// are the shortest of each layout, from its narrowest to its widest.
test "on each crossing, at each size, the whole heading is in view and above the shawl" {
  set_time_limit(300s)
  tab = open_game()
  for number in 1..=9 {
    choose(tab, market.name(number))
    for width in [320, 439, 440, 1280] {
      for height in [320, 520] {
        tab.resize(width, height)
        window = Frame { width: F64(width), height: F64(height) }
        hem = window.ground() + shawl.top_hem * window.closest_zoom()
        expect not tab.overflows_horizontally(css("h1"))
        for box in tab.bounding_boxes(css("main > header, main > header *")) {
          expect box.y + box.height <= hem and box.x + box.width <= window.width
        }
      }
    }
  }
}
