// Dragging the picture, and aiming.
import test_tabs { BrowserTab, css, wait }
import ./helpers { are_at, hand, open_game, says }
import ./paint/instant { Arc }
import ./paint/layout { their_spot }
import ./pixels { color, footing, is_indigo }

with test_tabs

test "a drag looks along the path and offers nothing, and the next offer looks back" {
  tab = open_game()

  // This begins on step 3, and goes one step to the right.
  tab.point_at(css("canvas"), 476.0, 457.0)
  tab.pointer_down()
  tab.point_at(css("canvas"), 558.0, 457.0)
  wait(300ms)
  tab.pointer_up()
  expect footing(tab) == [1] and says(tab, "How many")
  tab.click(hand(4))
  wait(2s)
  expect footing(tab) == [0, 2]
}

// A browser's menu opens as the button goes down, and the page never hears that it was let go.
fn open_browser_menu(tab: BrowserTab) {
  tab.pointer_down()
  tab.fire_event(css("canvas"), "contextmenu")
}

test "the picture doesn't stick to the mouse after the browser's menu has opened" {
  tab = open_game()
  tab.point_at(css("canvas"), 476.0, 150.0)
  open_browser_menu(tab)
  tab.point_at(css("canvas"), 558.0, 150.0)
  wait(300ms)
  expect footing(tab) == [0]
}

// The shares whose leap is dotted on the shawl, going by the middle dot of each.
fn dotted(tab: BrowserTab, them: Int) -> List<Int> {
  [1, 2, 3, 4].filter(share => {
    arc = Arc { from: their_spot(them), to: their_spot(them + 5 - share) }
    dots = 84 * (5 - share) / 13 + 3
    middle = arc.at(F64(dots / 2) / F64(dots))
    is_indigo(color(tab, middle.x / 84.0, -middle.y))
  })
}

type Distraction = retry | pointer_on_step | pointer_on_hand

fn distract(tab: BrowserTab, distraction: Distraction) {
  match distraction {
    :retry => tab.press("r")
    :pointer_on_step => tab.point_at(css("canvas"), 313.0, 457.0)
    :pointer_on_hand => tab.hover(hand(1))
  }
}

test "once you've leapt to the step under the pointer, it aims at nothing" {
  tab = open_game()
  tab.point_at(css("canvas"), 476.0, 457.0)
  expect tab.count(css("canvas.aiming")) == 1
  tab.press("3")
  wait(800ms)
  expect tab.count(css("canvas.aiming")) == 0
}

test "with the pointer out of the way, the dotted leap is the one that Enter offers" {
  set_time_limit(120s)
  tab = open_game()
  for _ in 0..3 { tab.press("right") }
  for distraction in Distraction.all {
    distract(tab, distraction)
    tab.point_at(css("canvas"), 313.0, 150.0)
    wait(300ms)
    expect dotted(tab, 0) == [3]
  }

  tab.press("enter")
  wait(800ms)
  expect are_at(tab, 3, 2)
}

test "the pointer and the arrows each take over the aim from the other" {
  set_time_limit(120s)
  tab = open_game()
  for distraction in [Distraction.pointer_on_step, Distraction.pointer_on_hand] {
    distract(tab, distraction)
    wait(300ms)
    expect dotted(tab, 0) == [1]
    tab.press("right")
    wait(300ms)
    expect dotted(tab, 0) == [2]
  }
}

test "a pointer that rests on a step aims at that step, from wherever you are" {
  set_time_limit(120s)
  tab = open_game()
  tab.point_at(css("canvas"), 558.0, 457.0)
  for (key, them, share) in [("3", 2, 1), ("r", 0, 4), ("3", 2, 1)] {
    tab.press(key)
    wait(1200ms)
    expect dotted(tab, them) == [share]
  }

  tab.pointer_down()
  tab.pointer_up()
  wait(800ms)
  expect are_at(tab, 4, 6)
}
