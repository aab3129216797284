// These read the picture back, pixel by pixel. The first crossing is:
//   step    0 1 2 3 4 5 6 7 8 9 10
//   yours   # # . # # . # # # . #
//   theirs  # . # . . . # # . . #
import test_tabs { BoundingBox, BrowserTab, TestColor, css, wait }
import ./helpers { hand, offer, open_game }
import ./paint/instant { Arc }
import ./paint/layout { their_spot }
import ./paint/shawl
import ./rules/market

with test_tabs

// In a window of 1280 by 800, a crossing of ten steps is centered, and the ground is at 604.
fn color(tab: BrowserTab, step: F64, height: F64) -> TestColor {
  zoom = 604.0 / 620.0
  tab.color_at(css("canvas"), 640.0 + (step - 5.0) * 84.0 * zoom, 604.0 - height * zoom)
}

// The steps before the gate that have such a color at this height.
fn steps(tab: BrowserTab, height: F64, matches: fn(TestColor) -> Bool) -> List<Int> {
  List.filled_by(10, step => step).filter(step => matches(color(tab, F64(step), height)))
}

fn is_indigo(pixel: TestColor) -> Bool { pixel.b > pixel.r + 15 }
fn footing(tab: BrowserTab) -> List<Int> { steps(tab, 288.0, is_indigo) }
fn gaps(tab: BrowserTab) -> List<Int> { steps(tab, 288.0, pixel => pixel.r > pixel.g + 70) }

// The cloth is warm, except where their hand or a pulse has pressed it.
fn pressed(tab: BrowserTab) -> List<Int> { steps(tab, 332.0, pixel => pixel.r < pixel.b + 16) }

test "the shawl shows only what has been felt, and still shows it after a retry" {
  tab = open_game()
  expect footing(tab) == [0] and gaps(tab) == []
  offer(tab, [4, 3, 3])
  wait(2s)
  expect footing(tab) == [0, 2, 6] and gaps(tab) == [1, 3, 4, 5]
  tab.click("Back to the start")
  wait(300ms)
  expect footing(tab) == [0, 2, 6] and gaps(tab) == [1, 3, 4, 5] and pressed(tab) == [0]
}

test "the cloth pulses once for each finger that they ask for, and their footing shows at the last" {
  tab = open_game()
  offer(tab, [3])
  tab.click(hand(4))
  wait(1s)
  expect footing(tab) == [0, 2] and not pressed(tab).has(6)
  wait(2s)

  // Step 1 is under the bloom of their last leap, and step 2 has their hand.
  expect footing(tab) == [0, 2, 6] and pressed(tab) == [1, 2, 3, 4, 5, 6]
}

// The hands that are struck out, each of which has to tell a screen reader why.
fn struck_out(tab: BrowserTab) -> List<Int> {
  struck = [1, 2, 3, 4].filter(share => tab.count(css("#take-{share}.refused")) == 1)
  expect struck == [1, 2, 3, 4].filter(share => outlook(tab, share).ends_with("They would fall."))
  struck
}

fn outlook(tab: BrowserTab, share: Int) -> Text {
  tab.attribute(hand(share), "aria-description") else ""
}

test "the offered landing is crossed out at once, and those passed over only at the last pulse" {
  set_time_limit(120s)
  tab = open_game()
  tab.set_frame_rate(10)
  tab.click(hand(1))

  // The second pulse is at 646 ms.
  wait(620ms)
  expect gaps(tab) == [4] and struck_out(tab) == []
  wait(500ms)
  expect gaps(tab) == [3, 4] and footing(tab) == [0, 2] and struck_out(tab) == [1, 2]
  expect outlook(tab, 4).ends_with("You haven't felt their landing.")

  // The fourth is at 1,406 ms, and the crosses that were there already stay meanwhile.
  offer(tab, [3])
  tab.click(hand(4))
  wait(1380ms)
  expect gaps(tab) == [3, 4]
  wait(500ms)
  tab.press("r")
  helpers.reload(tab)
  wait(300ms)
  expect helpers.heading(tab)[1] == "0 of 4 leaps · try 2" and helpers.are_at(tab, 0, 0)
  expect gaps(tab) == [3, 4, 5] and footing(tab) == [0, 2, 6]
}

test "a refusal counts once, however many steps it crosses out" {
  set_time_limit(120s)
  tab = open_game()
  offer(tab, [4])
  wait(500ms)
  expect gaps(tab) == [1] and footing(tab) == [0, 2]
  offer(tab, [3, 4])
  wait(1500ms)
  expect gaps(tab) == [1, 3, 4, 5] and footing(tab) == [0, 2, 6] and struck_out(tab) == [2, 3, 4]
  offer(tab, [1, 4, 2])
  expect tab.is_visible("Both at the gate: 10 fingers each, 2 refusals, 1 try.")
}

test "one pulse crosses out the landings on both sides of the offered one" {
  set_time_limit(120s)
  tab = open_game()
  helpers.choose(tab, "The Greedy Wall")
  offer(tab, [3, 2])
  wait(500ms)
  expect gaps(tab) == [4, 5, 6] and footing(tab) == [0, 2, 3] and struck_out(tab) == [1, 2, 3]
}

test "a longer landing that's just as close isn't crossed out if it would hold them" {
  set_time_limit(120s)
  tab = open_game()
  helpers.choose(tab, "The Water Troughs")
  offer(tab, [2])
  wait(500ms)
  expect struck_out(tab) == [2] and outlook(tab, 1).ends_with("You haven't felt their landing.")
  offer(tab, [1])
  expect helpers.are_at(tab, 1, 4)
}

test "a tie leaves a longer gap bare too, but keeps a cross that another answer has put there" {
  set_time_limit(120s)
  tab = open_game()
  for (share, crosses, struck) in [
    (2, [3][..], [2][..]),
    (1, [3, 4], [1, 2]),
    (2, [3, 4], [1, 2]),
  ] {
    offer(tab, [share])
    wait(500ms)
    expect tab.has_text(css("footer [role=status]"), "You feel 2 pulses.")
    expect footing(tab) == [0, 2] and gaps(tab) == crosses and struck_out(tab) == struck
  }
}

test "a tie's longer landing doesn't strand you, in new play or in a save from when it did" {
  set_time_limit(120s)
  is_saved = each(false, true)
  moves = if is_saved { `{"agreed":3},{"refused":3},{"agreed":4}` } else { "" }
  tab = helpers.open_game([("five-fingers-under-way/2", `{"moves":[` + moves + "]}")])
  helpers.choose(tab, "The Greedy Wall")
  if not is_saved {
    offer(tab, [3, 3])
    expect tab.has_text(css("footer [role=status]"), "You feel 1 pulse.")
    expect footing(tab) == [0, 2, 3] and gaps(tab) == [4]
    offer(tab, [4])
  }

  wait(3s)
  expect helpers.are_at(tab, 7, 3) and helpers.heading(tab)[1] == "2 of 4 leaps · try 1"
  expect footing(tab) == [0, 2, 3] and gaps(tab) == [4] and not tab.is_visible("Try again")
  offer(tab, [3])
  wait(2s)
  expect tab.has_text(css("footer [role=status]"), "Refusal 2. You feel 4 pulses.")
  expect footing(tab) == [0, 2, 3, 7] and gaps(tab) == [4, 5, 6] and tab.is_visible("Try again")
}

test "a leap blooms in ochre over your steps and in indigo over theirs, until a retry" {
  tab = open_game()
  offer(tab, [3])
  wait(500ms)

  // These are the tops of the two arcs.
  expect color(tab, 1.5, 201.0).r > 200 and is_indigo(color(tab, 1.0, 350.0))
  tab.click("Back to the start")
  wait(300ms)
  expect color(tab, 1.5, 201.0).r < 170 and not is_indigo(color(tab, 1.0, 350.0))
}

// This looks just past the step, clear of the traveler and of the stroke that comes down there.
fn has_dust(tab: BrowserTab, step: Int, height: F64) -> Bool {
  pixel = color(tab, F64(step) + 0.2, height)
  pixel.r > pixel.b + 60
}

// The steps that have dust on the first roof, and those that have it on the shawl.
fn dust(tab: BrowserTab) -> (List<Int>, List<Int>) {
  yours = [3, 4].filter(step => has_dust(tab, step, 142.0))
  theirs = List.filled_by(10, step => step).filter(step => has_dust(tab, step, 307.0))
  (yours, theirs)
}

test "each landing raises dust at your feet, and a second puff where nobody stands" {
  tab = open_game()
  for (share, you, them) in [(3, 3, 2), (1, 4, 6)] {
    tab.press("{share}")
    wait(600ms)
    expect dust(tab) == ([], [])
    wait(600ms)
    expect dust(tab) == ([you], [them])
    wait(1500ms)
    expect dust(tab) == ([], [])
  }

  // A refusal doesn't raise the last leap's dust again.
  tab.press("3")
  wait(1200ms)
  expect helpers.says(tab, "they squeeze back") and dust(tab) == ([], [])
}

test "at the gate there's a shadow on the cloth, and then their whole path with nobody on it" {
  set_time_limit(120s)
  tab = open_game()
  offer(tab, [3, 1, 4, 2])
  tab.click("Next crossing")
  offer(tab, [2, 1, 3, 4])
  wait(1500ms)
  expect footing(tab) == [0, 3, 7, 9] and is_indigo(color(tab, 10.1, 325.0))
  wait(4s)
  expect steps(tab, 294.0, pixel => pixel.b > 190) == [0, 2, 3, 7, 9]
  expect not is_indigo(color(tab, 10.1, 325.0))
}

test "a click on one of your numbered steps offers that leap, and one in the sky doesn't" {
  tab = open_game()
  for (y, you, them) in [(150.0, 0, 0), (457.0, 3, 2)] {
    tab.point_at(css("canvas"), 450.0, y)
    tab.pointer_down()
    tab.pointer_up()
    wait(800ms)
    expect helpers.are_at(tab, you, them)
  }
}

test "a drag looks along the path and offers nothing, and the next offer looks back" {
  tab = open_game()

  // This begins on step 3, and goes one step to the right.
  tab.point_at(css("canvas"), 476.0, 457.0)
  tab.pointer_down()
  tab.point_at(css("canvas"), 558.0, 457.0)
  wait(300ms)
  tab.pointer_up()
  expect footing(tab) == [1] and helpers.says(tab, "How many")
  tab.click(hand(4))
  wait(2s)
  expect footing(tab) == [0, 2]
}

test "a touch that's interrupted offers nothing" {
  tab = open_game()
  tab.finger_down(css("canvas"), 476.0, 457.0)
  tab.cancel_touch()
  expect helpers.says(tab, "How many")
}

test "the whole of a long crossing can be brought into view, with the lit gate at its end" {
  tab = open_game()
  tab.set_reduced_motion(true)
  helpers.choose(tab, "The Last Lamp")
  wait(300ms)
  expect tab.color_at(css("canvas"), 1240.0, 540.0).r < 240
  tab.press("v")
  wait(300ms)
  expect tab.color_at(css("canvas"), 1240.0, 540.0).r >= 240
}

test "the walls, the roofs, the traveler and the bright numbers are drawn at the right steps" {
  tab = open_game()
  expect steps(tab, 85.0, pixel => pixel.r > 150) == [0, 1, 6, 7]
  offer(tab, [3])
  wait(2s)
  expect [2, 3, 4, 5, 8, 9].filter(step => color(tab, F64(step), 128.5).r > 150) == [3, 4, 8]

  // This is the height of a white shirt, on someone who stands on the first roof.
  expect steps(tab, 174.0, pixel => pixel.b > 190) == [3]

  // A number is bright if there's footing under it. These points are just beside the digits.
  markers = [(4.11, 151.0), (5.11, 59.0), (6.11, 121.0), (7.11, 121.0)]
  expect markers.map(((step, height)) => color(tab, step, height).r > 200)
    == [true, false, true, true]
}

type Device = mouse | finger

fn press_picture(tab: BrowserTab, device: Device, x: F64, y: F64) {
  match device {
    :mouse => {
      tab.point_at(css("canvas"), x, y)
      tab.pointer_down()
      tab.pointer_up()
    }
    :finger => {
      tab.finger_down(css("canvas"), x, y)
      tab.finger_up()
    }
  }
}

fn press_twice(tab: BrowserTab, device: Device, button: Str) {
  box = tab.bounding_box(button)
  match device {
    :mouse => {
      tab.point_at(button, 80.0, 15.0)
      tab.double_click(button)
    }
    :finger => {
      tab.finger_down(button, 80.0, 15.0)
      tab.finger_up()
      press_picture(tab, :finger, box.x + 80.0, box.y + 15.0)
    }
  }
}

// Each window is of a size that puts the button over one of your numbered steps.
test "a double press on any button that uncovers the path offers nothing, and a later press does" {
  set_time_limit(120s)
  (tool, button, width, height) = each(
    ("Choose a crossing", "The Last Lamp", 390, 800),
    ("Choose a crossing", "Close", 390, 1000),
    ("How to play", "Close", 1280, 1200),
  )
  device = each(Device.mouse, Device.finger)
  tab = open_game()
  tab.resize(width, height)
  tab.click(tool)
  wait(800ms)
  box = tab.bounding_box(button)
  press_twice(tab, device, button)
  wait(800ms)
  expect helpers.says(tab, "How many")

  press_picture(tab, device, box.x + 80.0, box.y + 15.0)
  expect not helpers.says(tab, "How many")
}

test "a double click on a numbered step is one offer" {
  tab = open_game()
  tab.point_at(css("canvas"), 558.0, 457.0)
  tab.double_click(css("canvas"))
  offer(tab, [3, 1, 4, 2])
  expect tab.is_visible("Both at the gate: 10 fingers each, 1 refusal, 1 try.")
}

test "a quick double tap on a numbered step is one offer, and two slow taps are two" {
  (gap, refusals) = each((100ms, 1), (1s, 2))
  tab = open_game()
  press_picture(tab, :finger, 558.0, 457.0)
  wait(gap)
  press_picture(tab, :finger, 558.0, 457.0)
  expect tab.has_text(css("footer [role=status]"), "Refusal {refusals}.")
}

// A browser's menu opens as the button goes down, and the page never hears that it was let go.
fn open_browser_menu(tab: BrowserTab) {
  tab.pointer_down()
  tab.fire_event(css("canvas"), "contextmenu")
}

test "the picture doesn't stick to the mouse after the browser's menu has opened" {
  tab = open_game()
  tab.point_at(css("canvas"), 476.0, 150.0)
  open_browser_menu(tab)
  tab.point_at(css("canvas"), 558.0, 150.0)
  wait(300ms)
  expect footing(tab) == [0]
}

test "once you've leapt to the step under the pointer, it aims at nothing" {
  tab = open_game()
  tab.point_at(css("canvas"), 476.0, 457.0)
  expect tab.count(css("canvas.aiming")) == 1
  tab.press("3")
  wait(800ms)
  expect tab.count(css("canvas.aiming")) == 0
}

// The shares whose leap is dotted on the shawl, going by the middle dot of each.
fn dotted(tab: BrowserTab, them: Int) -> List<Int> {
  [1, 2, 3, 4].filter(share => {
    arc = Arc { from: their_spot(them), to: their_spot(them + 5 - share) }
    dots = 84 * (5 - share) / 13 + 3
    middle = arc.at(F64(dots / 2) / F64(dots))
    is_indigo(color(tab, middle.x / 84.0, -middle.y))
  })
}

type Distraction = retry | pointer_on_step | pointer_on_hand

fn distract(tab: BrowserTab, distraction: Distraction) {
  match distraction {
    :retry => tab.press("r")
    :pointer_on_step => tab.point_at(css("canvas"), 313.0, 457.0)
    :pointer_on_hand => tab.hover(hand(1))
  }
}

test "with the pointer out of the way, the dotted leap is the one that Enter offers" {
  set_time_limit(120s)
  tab = open_game()
  for _ in 0..3 { tab.press("right") }
  for distraction in Distraction.all {
    distract(tab, distraction)
    tab.point_at(css("canvas"), 313.0, 150.0)
    wait(300ms)
    expect dotted(tab, 0) == [3]
  }

  tab.press("enter")
  wait(800ms)
  expect helpers.are_at(tab, 3, 2)
}

test "the pointer and the arrows each take over the aim from the other" {
  set_time_limit(120s)
  tab = open_game()
  for distraction in [Distraction.pointer_on_step, Distraction.pointer_on_hand] {
    distract(tab, distraction)
    wait(300ms)
    expect dotted(tab, 0) == [1]
    tab.press("right")
    wait(300ms)
    expect dotted(tab, 0) == [2]
  }
}

test "a pointer that rests on a step aims at that step, from wherever you are" {
  set_time_limit(120s)
  tab = open_game()
  tab.point_at(css("canvas"), 558.0, 457.0)
  for (key, them, share) in [("3", 2, 1), ("r", 0, 4), ("3", 2, 1)] {
    tab.press(key)
    wait(1200ms)
    expect dotted(tab, them) == [share]
  }

  tab.pointer_down()
  tab.pointer_up()
  wait(800ms)
  expect helpers.are_at(tab, 4, 6)
}

test "the picture sharpens when its window is moved to a sharper screen" {
  tab = open_game()
  tab.resize(1280, 800, pixel_ratio: 2.0)
  wait(300ms)
  expect tab.attribute(css("canvas"), "width") == some("2560")
}

test "the canvas follows each change of window or screen, up to twice the window's pixels" {
  set_time_limit(120s)
  tab = open_game()
  for (width, height, ratio, pixels) in [
    (600, 400, 1.0, "600 by 400"),
    (600, 400, 1.5, "900 by 600"),
    (600, 400, 3.0, "1200 by 800"),
    (400, 600, 3.0, "800 by 1200"),
    (400, 600, 1.0, "400 by 600"),
  ] {
    tab.resize(width, height, pixel_ratio: ratio)
    wait(300ms)
    sides = ["width", "height"].map(side => tab.attribute(css("canvas"), side) else "")
    expect sides.join(" by ") == pixels
  }
}

// At 320 by 320 the ground is at 124, and the picture is a fifth of its size.
test "in the smallest window, the handprint, the pulses and the stains are clear of the heading" {
  tab = open_game()
  tab.resize(320, 320, pixel_ratio: 2.0)
  tab.press("4")
  wait(2s)
  heading = tab.bounding_boxes(css("main > header, main > header *"))
  for (step, height) in [(0, 332.0), (1, 332.0), (2, 332.0), (1, 288.0), (2, 288.0)] {
    (x, y) = (160.0 + F64(step - 5) * 84.0 / 5.0, 124.0 - height / 5.0)
    mark = BoundingBox { x: x - 7.0, y: y - 7.0, width: 14.0, height: 14.0 }
    expect not heading.any(box => box.overlaps(mark))

    // Each mark is darker than the bare cloth.
    expect tab.color_at(css("canvas"), x, y).g < tab.color_at(css("canvas"), 135.0, y).g - 15
  }
}

// Every mark is below the top hem, which is highest when the camera is at its closest. The sizes
// are the shortest of each layout, from its narrowest to its widest.
test "on each crossing, at each size, the whole heading is in view and above the shawl" {
  set_time_limit(300s)
  tab = open_game()
  for number in 1..=9 {
    helpers.choose(tab, market.name(number))
    for width in [320, 439, 440, 1280] {
      for height in [320, 520] {
        tab.resize(width, height)
        window = Frame { width: F64(width), height: F64(height) }
        hem = window.ground() + shawl.top_hem * window.closest_zoom()
        expect not tab.overflows_horizontally(css("h1"))
        for box in tab.bounding_boxes(css("main > header, main > header *")) {
          expect box.y + box.height <= hem and box.x + box.width <= window.width
        }
      }
    }
  }
}

test "the marks on the cloth outlast a look at another crossing" {
  set_time_limit(120s)
  tab = open_game()
  helpers.choose(tab, "The Greedy Wall")
  offer(tab, [3, 2, 4])
  helpers.choose(tab, "Tea Sellers' Row")
  helpers.choose(tab, "The Greedy Wall")
  tab.click("Try again")
  wait(3s)
  expect footing(tab) == [0, 2, 3] and gaps(tab) == [4, 5, 6]
}

type Absence = reload | other_crossing

fn leave_and_come_back(tab: BrowserTab, absence: Absence) {
  match absence {
    :reload => helpers.reload(tab)
    :other_crossing => {
      helpers.choose(tab, "The Greedy Wall")
      helpers.choose(tab, "A Hand Under Cloth")
    }
  }
}

test "on coming back, a refusal's pulses are all there at once, and a leap raises no dust" {
  set_time_limit(120s)
  absence = each(Absence.reload, Absence.other_crossing)
  tab = open_game()
  tab.press("4")
  leave_and_come_back(tab, absence)
  wait(300ms)
  expect footing(tab) == [0, 2] and gaps(tab) == [1] and pressed(tab) == [0, 1, 2]

  tab.press("3")
  leave_and_come_back(tab, absence)
  for _ in 0..4 {
    wait(300ms)

    // This is the height of a white shirt, on someone who stands on the first roof.
    expect steps(tab, 174.0, pixel => pixel.b > 190) == [3] and dust(tab) == ([], [])
  }
}

// A walk's first crossing is as long as the first named one, so `color` suits it too.
fn set_out_in_wide_window() -> BrowserTab {
  tab = helpers.set_out()
  tab.set_reduced_motion(true)
  tab.resize(1280, 800)
  wait(300ms)
  tab
}

test "the pool of light shrinks with the oil, and the path and the marks show in the dark" {
  set_time_limit(180s)
  tab = set_out_in_wide_window()
  var lit = List<Int>()
  for refusals in [0, 7, 7, 1] {
    helpers.be_refused(tab, 1, times: refusals)
    wait(2s)
    lit.push(steps(tab, 205.0, pixel => pixel.r > 55).count(step => step > 0))
  }

  expect lit[0] > lit[1] > lit[2] > lit[3] and lit[3] == 0
  expect footing(tab) == [0, 2] and gaps(tab) == [1] and pressed(tab) == [0, 1, 2]

  // The top of each wall and roof is pale.
  heights = List.filled_by(19, i => 86.0 + 3.0 * F64(i))
  tops = List
    .filled_by(10, step => step)
    .filter(step => heights.any(height => color(tab, F64(step) - 0.25, height).r > 150))
  expect tops == [0, 2, 4, 6, 7, 9]
}

// This walk's partner has #..####..## for a path.
test "on a walk, a refusal's crosses cost one drop, and a struck-out hand can still be offered" {
  set_time_limit(180s)
  tab = helpers.set_out(seed: 1, size: :wide)
  for (share, drops) in [(4, 14), (3, 13)] {
    offer(tab, [share])
    wait(1s)
    expect tab.has_text(css("footer [role=status]"), "You feel 3 pulses.")
    expect gaps(tab) == [1, 2] and footing(tab) == [0, 3] and struck_out(tab) == [3, 4]
    expect helpers.gauge(tab) == "Crossing 1, {drops} drops"
  }

  // The dark has new crosses too.
  helpers.be_refused(tab, 1, times: 13)
  helpers.offer(tab, [1, 1])
  wait(1s)
  expect helpers.gauge(tab) == "Crossing 1, 0 drops" and gaps(tab) == [1, 2, 7, 8]
}

// Whether such a color shows between these heights, over a lantern that's held at this step.
fn is_over_lantern(
  tab: BrowserTab,
  step: Int,
  low: Int,
  high: Int,
  matches: fn(TestColor) -> Bool,
) -> Bool {
  List
    .filled_by((high - low) / 6, i => F64(low + 6 * i))
    .any(height => matches(color(tab, F64(step) + 0.48, height)))
}

test "a burnt drop rises, a gate's drops fall, and the last drop leaves smoke" {
  set_time_limit(180s)
  tab = set_out_in_wide_window()
  helpers.be_refused(tab, 1, times: 14)
  for (time, shows) in [(500ms, true), (2s, false)] {
    wait(time)
    expect is_over_lantern(tab, 0, 190, 220, pixel => pixel.r > 200) == shows
  }

  goes_out = each(true, false)
  helpers.offer(tab, if goes_out { [4] } else { [2, 4, 3, 1] })
  wait(if goes_out { 2s } else { 1s })
  for shows in [true, false] {
    if goes_out {
      expect is_over_lantern(tab, 0, 185, 220, pixel => pixel.g > 70) == shows
    } else {
      expect is_over_lantern(tab, 10, 280, 366, pixel => pixel.r > pixel.b + 170) == shows
    }

    wait(if goes_out { 4s } else { 1s })
  }
}

// At 390 by 844, 30 steps are folded into three rows of 12, and the last row ends at 648.
fn in_rows(step: Int, height: F64) -> Point {
  zoom = 32.5 / 84.0
  Point(32.5 * (F64(step % 12) + 0.5), 648.0 - zoom * (32.0 + 500.0 * F64(2 - step / 12) + height))
}

fn steps_in_rows(tab: BrowserTab, heights: [F64], matches: fn(TestColor) -> Bool) -> List<Int> {
  List.filled_by(30, step => step).filter(step => heights.any(height => {
    at = in_rows(step, height)
    matches(tab.color_at(css("canvas"), at.x, at.y))
  }))
}

test "the whole crossing shows the crosses that a counteroffer passed over" {
  set_time_limit(120s)
  tab = open_game()
  tab.resize(390, 844, pixel_ratio: 2.0)
  helpers.choose(tab, "The Last Lamp")
  offer(tab, [3])
  tab.press("v")
  wait(1s)
  expect steps_in_rows(tab, [288.0], is_indigo) == [0, 3]
  expect steps_in_rows(tab, [288.0], pixel => pixel.r > pixel.g + 70) == [1, 2]
}

test "on an upright phone, the whole crossing is in rows that can be read and tapped" {
  set_time_limit(180s)
  tab = open_game()
  tab.resize(390, 844, pixel_ratio: 2.0)
  helpers.choose(tab, "The Last Lamp")
  offer(tab, [4, 2, 4])
  tab.press("v")
  wait(2s)
  expect steps_in_rows(tab, [288.0], is_indigo) == [0, 3, 4]
  expect steps_in_rows(tab, [288.0], pixel => pixel.r > pixel.g + 70) == [1, 2]

  // Each of their steps has a mark or a dot, and each of yours that holds has a wall or a roof.
  expect steps_in_rows(tab, [288.0], pixel => pixel.g < 160).size == 30
  expect steps_in_rows(tab, [84.0, 120.0, 124.0, 128.0, 132.0, 136.0], pixel => pixel.r > 170)
      .filter(step => step > 5)
    == [6, 9, 10, 11, 13, 15, 16, 17, 20, 21, 25, 27, 28]

  for (you, them) in [(9, 6), (11, 9), (15, 10)] {
    press_picture(tab, :finger, in_rows(you, 150.0).x, in_rows(you, 150.0).y)
    wait(800ms)
    expect helpers.are_at(tab, you, them)
  }
}
