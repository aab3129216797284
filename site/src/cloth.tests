// The marks on the shawl, as they're painted. The first crossing is:
//   step    0 1 2 3 4 5 6 7 8 9 10
//   yours   # # . # # . # # # . #
//   theirs  # . # . . . # # . . #
import test_tabs { BrowserTab, css, wait }
import ./helpers {
  are_at, be_refused, choose, gauge, hand, heading, offer, open_game, reload, set_out,
}
import ./pixels { dust, footing, gaps, is_indigo, pressed, steps, steps_in_rows }

with test_tabs

// The hands that are struck out, each of which has to tell a screen reader why.
fn struck_out(tab: BrowserTab) -> List<Int> {
  struck = [1, 2, 3, 4].filter(share => tab.count(css("#take-{share}.refused")) == 1)
  expect struck == [1, 2, 3, 4].filter(share => outlook(tab, share).ends_with("They would fall."))
  struck
}

fn outlook(tab: BrowserTab, share: Int) -> Text {
  tab.attribute(hand(share), "aria-description") else ""
}

test "the shawl shows only what has been felt, and still shows it after a retry" {
  tab = open_game()
  expect footing(tab) == [0] and gaps(tab) == []
  offer(tab, [4, 3, 3])
  wait(2s)
  expect footing(tab) == [0, 2, 6] and gaps(tab) == [1, 3, 4, 5]
  tab.click("Back to the start")
  wait(300ms)
  expect footing(tab) == [0, 2, 6] and gaps(tab) == [1, 3, 4, 5] and pressed(tab) == [0]
}

test "the cloth pulses once for each finger that they ask for, and their footing shows at the last" {
  tab = open_game()
  offer(tab, [3])
  tab.click(hand(4))
  wait(1s)
  expect footing(tab) == [0, 2] and not pressed(tab).has(6)
  wait(2s)

  // Step 1 is under the bloom of their last leap, and step 2 has their hand.
  expect footing(tab) == [0, 2, 6] and pressed(tab) == [1, 2, 3, 4, 5, 6]
}

test "the offered landing is crossed out at once, and those passed over only at the last pulse" {
  set_time_limit(120s)
  tab = open_game()
  tab.set_frame_rate(10)
  tab.click(hand(1))

  // The second pulse is at 646 ms.
  wait(620ms)
  expect gaps(tab) == [4] and struck_out(tab) == []
  wait(500ms)
  expect gaps(tab) == [3, 4] and footing(tab) == [0, 2] and struck_out(tab) == [1, 2]
  expect outlook(tab, 4).ends_with("You haven't felt their landing.")

  // The fourth is at 1,406 ms, and the crosses that were there already stay meanwhile.
  offer(tab, [3])
  tab.click(hand(4))
  wait(1380ms)
  expect gaps(tab) == [3, 4]
  wait(500ms)
  tab.press("r")
  reload(tab)
  wait(300ms)
  expect heading(tab)[1] == "0 of 4 leaps · try 2" and are_at(tab, 0, 0)
  expect gaps(tab) == [3, 4, 5] and footing(tab) == [0, 2, 6]
}

test "a refusal counts once, however many steps it crosses out" {
  set_time_limit(120s)
  tab = open_game()
  offer(tab, [4])
  wait(500ms)
  expect gaps(tab) == [1] and footing(tab) == [0, 2]
  offer(tab, [3, 4])
  wait(1500ms)
  expect gaps(tab) == [1, 3, 4, 5] and footing(tab) == [0, 2, 6] and struck_out(tab) == [2, 3, 4]
  offer(tab, [1, 4, 2])
  expect tab.is_visible("Both at the gate: 10 fingers each, 2 refusals, 1 try.")
}

test "one pulse crosses out the landings on both sides of the offered one" {
  set_time_limit(120s)
  tab = open_game()
  choose(tab, "The Greedy Wall")
  offer(tab, [3, 2])
  wait(500ms)
  expect gaps(tab) == [4, 5, 6] and footing(tab) == [0, 2, 3] and struck_out(tab) == [1, 2, 3]
}

test "a longer landing that's just as close isn't crossed out if it would hold them" {
  set_time_limit(120s)
  tab = open_game()
  choose(tab, "The Water Troughs")
  offer(tab, [2])
  wait(500ms)
  expect struck_out(tab) == [2] and outlook(tab, 1).ends_with("You haven't felt their landing.")
  offer(tab, [1])
  expect are_at(tab, 1, 4)
}

test "a tie leaves a longer gap bare too, but keeps a cross that another answer has put there" {
  set_time_limit(120s)
  tab = open_game()
  for (share, crosses, struck) in [
    (2, [3][..], [2][..]),
    (1, [3, 4], [1, 2]),
    (2, [3, 4], [1, 2]),
  ] {
    offer(tab, [share])
    wait(500ms)
    expect tab.has_text(css("footer [role=status]"), "You feel 2 pulses.")
    expect footing(tab) == [0, 2] and gaps(tab) == crosses and struck_out(tab) == struck
  }
}

test "a tie's longer landing doesn't strand you, in new play or in a save from when it did" {
  set_time_limit(120s)
  is_saved = each(false, true)
  moves = if is_saved { `{"agreed":3},{"refused":3},{"agreed":4}` } else { "" }
  tab = open_game([("five-fingers-under-way/2", `{"moves":[` + moves + "]}")])
  choose(tab, "The Greedy Wall")
  if not is_saved {
    offer(tab, [3, 3])
    expect tab.has_text(css("footer [role=status]"), "You feel 1 pulse.")
    expect footing(tab) == [0, 2, 3] and gaps(tab) == [4]
    offer(tab, [4])
  }

  wait(3s)
  expect are_at(tab, 7, 3) and heading(tab)[1] == "2 of 4 leaps · try 1"
  expect footing(tab) == [0, 2, 3] and gaps(tab) == [4] and not tab.is_visible("Try again")
  offer(tab, [3])
  wait(2s)
  expect tab.has_text(css("footer [role=status]"), "Refusal 2. You feel 4 pulses.")
  expect footing(tab) == [0, 2, 3, 7] and gaps(tab) == [4, 5, 6] and tab.is_visible("Try again")
}

// This walk's partner has #..####..## for a path.
test "on a walk, a refusal's crosses cost one drop, and a struck-out hand can still be offered" {
  set_time_limit(180s)
  tab = set_out(seed: 1, size: :wide)
  for (share, drops) in [(4, 14), (3, 13)] {
    offer(tab, [share])
    wait(1s)
    expect tab.has_text(css("footer [role=status]"), "You feel 3 pulses.")
    expect gaps(tab) == [1, 2] and footing(tab) == [0, 3] and struck_out(tab) == [3, 4]
    expect gauge(tab) == "Crossing 1, {drops} drops"
  }

  // A counteroffer crosses steps out in the dark too.
  be_refused(tab, 1, times: 13)
  offer(tab, [1, 1])
  wait(1s)
  expect gauge(tab) == "Crossing 1, 0 drops" and gaps(tab) == [1, 2, 7, 8]
}

test "the whole crossing shows the crosses that a counteroffer passed over" {
  set_time_limit(120s)
  tab = open_game()
  tab.resize(390, 844, pixel_ratio: 2.0)
  choose(tab, "The Last Lamp")
  offer(tab, [3])
  tab.press("v")
  wait(1s)
  expect steps_in_rows(tab, [288.0], is_indigo) == [0, 3]
  expect steps_in_rows(tab, [288.0], pixel => pixel.r > pixel.g + 70) == [1, 2]
}

test "the marks on the cloth outlast a look at another crossing" {
  set_time_limit(120s)
  tab = open_game()
  choose(tab, "The Greedy Wall")
  offer(tab, [3, 2, 4])
  choose(tab, "Tea Sellers' Row")
  choose(tab, "The Greedy Wall")
  tab.click("Try again")
  wait(3s)
  expect footing(tab) == [0, 2, 3] and gaps(tab) == [4, 5, 6]
}

type Absence = reload | other_crossing

fn leave_and_come_back(tab: BrowserTab, absence: Absence) {
  match absence {
    :reload => reload(tab)
    :other_crossing => {
      choose(tab, "The Greedy Wall")
      choose(tab, "A Hand Under Cloth")
    }
  }
}

test "on coming back, a refusal's pulses are all there at once, and a leap raises no dust" {
  set_time_limit(120s)
  absence = each(Absence.reload, Absence.other_crossing)
  tab = open_game()
  tab.press("4")
  leave_and_come_back(tab, absence)
  wait(300ms)
  expect footing(tab) == [0, 2] and gaps(tab) == [1] and pressed(tab) == [0, 1, 2]

  tab.press("3")
  leave_and_come_back(tab, absence)
  for _ in 0..4 {
    wait(300ms)

    // This is the height of a white shirt, on someone who stands on the first roof.
    expect steps(tab, 174.0, pixel => pixel.b > 190) == [3] and dust(tab) == ([], [])
  }
}
