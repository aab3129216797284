// The market, the leaps and the gate, as they're painted. The first crossing is:
//   step    0 1 2 3 4 5 6 7 8 9 10
//   yours   # # . # # . # # # . #
//   theirs  # . # . . . # # . . #
import test_tabs { css, wait }
import ../helpers { are_at, choose, offer, open_game, says }
import ../pixels { color, dust, footing, in_rows, is_indigo, steps, steps_in_rows }

with test_tabs

test "the walls, the roofs, the traveler and the bright numbers are drawn at the right steps" {
  tab = open_game()
  expect steps(tab, 85.0, pixel => pixel.r > 150) == [0, 1, 6, 7]
  offer(tab, [3])
  wait(2s)
  expect [2, 3, 4, 5, 8, 9].filter(step => color(tab, F64(step), 128.5).r > 150) == [3, 4, 8]

  // This is the height of a white shirt, on someone who stands on the first roof.
  expect steps(tab, 174.0, pixel => pixel.b > 190) == [3]

  // A number is bright if there's footing under it. These points are just beside the digits.
  markers = [(4.11, 151.0), (5.11, 59.0), (6.11, 121.0), (7.11, 121.0)]
  expect markers.map(((step, height)) => color(tab, step, height).r > 200)
    == [true, false, true, true]
}

test "a leap blooms in ochre over your steps and in indigo over theirs, until a retry" {
  tab = open_game()
  offer(tab, [3])
  wait(500ms)

  // These are the tops of the two arcs.
  expect color(tab, 1.5, 201.0).r > 200 and is_indigo(color(tab, 1.0, 350.0))
  tab.click("Back to the start")
  wait(300ms)
  expect color(tab, 1.5, 201.0).r < 170 and not is_indigo(color(tab, 1.0, 350.0))
}

test "each landing raises dust at your feet, and a second puff where nobody stands" {
  tab = open_game()
  for (share, you, them) in [(3, 3, 2), (1, 4, 6)] {
    tab.press("{share}")
    wait(600ms)
    expect dust(tab) == ([], [])
    wait(600ms)
    expect dust(tab) == ([you], [them])
    wait(1500ms)
    expect dust(tab) == ([], [])
  }

  // A refusal doesn't raise the last leap's dust again.
  tab.press("3")
  wait(1200ms)
  expect says(tab, "they squeeze back") and dust(tab) == ([], [])
}

test "at the gate there's a shadow on the cloth, and then their whole path with nobody on it" {
  set_time_limit(120s)
  tab = open_game()
  offer(tab, [3, 1, 4, 2])
  tab.click("Next crossing")
  offer(tab, [2, 1, 3, 4])
  wait(1500ms)
  expect footing(tab) == [0, 3, 7, 9] and is_indigo(color(tab, 10.1, 325.0))
  wait(4s)
  expect steps(tab, 294.0, pixel => pixel.b > 190) == [0, 2, 3, 7, 9]
  expect not is_indigo(color(tab, 10.1, 325.0))
}

test "the whole of a long crossing can be brought into view, with the lit gate at its end" {
  tab = open_game()
  tab.set_reduced_motion(true)
  choose(tab, "The Last Lamp")
  wait(300ms)
  expect tab.color_at(css("canvas"), 1240.0, 540.0).r < 240
  tab.press("v")
  wait(300ms)
  expect tab.color_at(css("canvas"), 1240.0, 540.0).r >= 240
}

test "on an upright phone, the whole crossing is in rows that can be read and tapped" {
  set_time_limit(180s)
  tab = open_game()
  tab.resize(390, 844, pixel_ratio: 2.0)
  choose(tab, "The Last Lamp")
  offer(tab, [4, 2, 4])
  tab.press("v")
  wait(2s)
  expect steps_in_rows(tab, [288.0], is_indigo) == [0, 3, 4]
  expect steps_in_rows(tab, [288.0], pixel => pixel.r > pixel.g + 70) == [1, 2]

  // Each of their steps has a mark or a dot, and each of yours that holds has a wall or a roof.
  expect steps_in_rows(tab, [288.0], pixel => pixel.g < 160).size == 30
  expect steps_in_rows(tab, [84.0, 120.0, 124.0, 128.0, 132.0, 136.0], pixel => pixel.r > 170)
      .filter(step => step > 5)
    == [6, 9, 10, 11, 13, 15, 16, 17, 20, 21, 25, 27, 28]

  for (you, them) in [(9, 6), (11, 9), (15, 10)] {
    tab.finger_down(css("canvas"), in_rows(you, 150.0).x, in_rows(you, 150.0).y)
    tab.finger_up()
    wait(800ms)
    expect are_at(tab, you, them)
  }
}
