// The Lantern Walk, as it's played on the page.
import test_tabs { css, role, wait }
import ./helpers {
  are_at, be_refused, choose, cross, expect_to_fit, gauge, hand, heading, noted, offer, open_game,
  reload, says, set_out, walk_crossing,
}
import ./rules/market

with test_tabs

test "the walk heads the list, is explained, and has the only lantern" {
  set_time_limit(120s)
  tab = open_game()
  tab.click("How to play")
  expect tab.has_text(role(:dialog), "You set out with 15 drops of oil.")
  tab.click("Close")
  tab.click("Choose a crossing")
  expect tab.texts(css(".crossings li"))[..2] == ["The Lantern Walk", "A Hand Under Cloth"]
  tab.click("The Lantern Walk")
  expect heading(tab) == ["The Lantern Walk", "0 of 4 leaps · try 1"] and noted(tab) == []
  expect gauge(tab) == "Crossing 1, 15 drops" and says(tab, "A refusal burns a drop")
  expect tab.has_text(css("footer [role=status]"), "Crossing 1 of the walk, with 15 drops of oil.")
  choose(tab, "Night Crossing 1")
  expect gauge(tab) == ""
}

test "The Last Lamp's gate offers the walk, beside the next crossing" {
  set_time_limit(120s)
  tab = open_game(size: :small)
  choose(tab, "The Last Lamp")
  offer(tab, market.crossing_at(8).route)
  expect tab.is_focused("Next crossing")
  expect_to_fit(tab)
  tab.click("The Lantern Walk")
  expect gauge(tab) == "Crossing 1, 15 drops"
}

test "refusals and tries burn oil, a fall doesn't, and a gate gives some back" {
  set_time_limit(120s)
  tab = set_out()
  expect gauge(tab) == "Crossing 1, 15 drops" and noted(tab) == []
  be_refused(tab, 1, times: 2)
  expect gauge(tab) == "Crossing 1, 13 drops" and tab.count(css(".gauge .burnt")) == 2
  expect tab.has_text(css("footer [role=status]"), "Crossing 1 of the walk, with 13 drops")
  tab.press("r")
  expect gauge(tab) == "Crossing 1, 13 drops" and heading(tab)[1] == "0 of 4 leaps · try 1"
  offer(tab, [1])
  expect gauge(tab) == "Crossing 1, 13 drops" and says(tab, "you woke a camel")
  tab.click("Try again")
  expect gauge(tab) == "Crossing 1, 11 drops" and heading(tab)[1] == "0 of 4 leaps · try 2"
  expect tab.name_of(css(".refused")) == hand(4)
  cross(tab, 1)
  expect gauge(tab) == "Crossing 1, 14 drops"
  expect noted(tab) == ["The Lantern Walk best 1 gate · under way"]
}

test "a newly drawn walk's crossings grow longer, and cost nothing if no offer is wrong" {
  set_time_limit(300s)
  tab = open_game(size: :small)
  tab.set_frame_rate(1)
  choose(tab, "The Lantern Walk")
  for index, gate in [10, 15, 20, 25, 30, 30] {
    if index > 0 { tab.press("enter") }
    cross(tab, index + 1)
    expect are_at(tab, gate, gate) and gauge(tab) == "Crossing {index + 1}, 15 drops"
  }

  expect noted(tab) == ["The Lantern Walk best 6 gates · under way"]
}

test "a gate counts once, whatever is retried or reloaded, and the next crossing is kept too" {
  set_time_limit(180s)
  tab = set_out()
  be_refused(tab, 1, times: 5)
  offer(tab, [2, 4, 3])
  tab.press("1")
  expect gauge(tab) == "Crossing 1, 10 drops"
  for _ in 0..2 {
    tab.press("r")
    reload(tab)
    expect are_at(tab, 10, 10) and gauge(tab) == "Crossing 1, 13 drops"
    expect says(tab, " 1 gate counted.")
  }

  // Nor does a retry play the last leap again.
  tab.press("r")
  tab.click("Next crossing")
  expect gauge(tab) == "Crossing 2, 13 drops" and heading(tab)[1] == "0 of 6 leaps · try 1"
  expect tab.count(css(`.offer[aria-description$="You haven't felt their landing."]`)) == 4
  (left, laid) = (tab.screen(), walk_crossing(tab, 2))
  reload(tab)
  expect tab.screen() == left
  offer(tab, laid.route)
  expect gauge(tab) == "Crossing 2, 15 drops" and says(tab, " 2 gates counted.")
}

test "a lantern that's out stays out, and the gate that's reached in the dark ends the walk" {
  set_time_limit(180s)
  tab = set_out()
  cross(tab, 1)
  tab.click("Next crossing")
  be_refused(tab, 2, times: 14)
  expect gauge(tab) == "Crossing 2, 1 drop" and not tab.is_visible("New walk")
  for pressed in ["4", "r"] { tab.press(pressed) }
  for _ in 0..2 {
    expect gauge(tab) == "Crossing 2, 0 drops" and heading(tab)[1] == "0 of 6 leaps · try 2"
    expect says(tab, "The lantern is out, with 1 gate counted.") and tab.is_visible("New walk")
    reload(tab)
  }

  be_refused(tab, 2)
  expect gauge(tab) == "Crossing 2, 0 drops" and says(tab, "yours is the rest of the five")
  cross(tab, 2)
  tab.press("r")
  expect are_at(tab, 15, 15) and gauge(tab) == "Crossing 2, 0 drops"
  expect says(tab, "with 1 gate counted.")
  expect tab.is_focused("New walk") and not tab.is_visible("Next crossing")
  expect noted(tab) == ["The Lantern Walk best 1 gate"]
  reload(tab)
  expect heading(tab)[0] == "A Hand Under Cloth"
  choose(tab, "The Lantern Walk")
  expect gauge(tab) == "Crossing 1, 15 drops"
}

test "a new walk replaces one whose lantern is out" {
  set_time_limit(180s)
  tab = set_out()
  be_refused(tab, 1, times: 14)
  for (leg, drops) in [(1, 4), (2, 7)] {
    cross(tab, leg)
    expect gauge(tab) == "Crossing {leg}, {drops} drops"
    tab.click("Next crossing")
  }

  be_refused(tab, 3, times: 7)
  expect says(tab, "The lantern is out, with 2 gates counted.")
  given_up = walk_crossing(tab, 3)
  wait(800ms)
  tab.click("New walk")
  expect gauge(tab) == "Crossing 1, 15 drops" and walk_crossing(tab, 3) != given_up
  expect noted(tab) == ["The Lantern Walk best 2 gates"]
  cross(tab, 1)
  expect noted(tab) == ["The Lantern Walk best 2 gates · under way"]
}

test "a walk survives someone who clicks at random" {
  set_time_limit(180s)
  tab = set_out()
  be_refused(tab, 1, times: 13)
  tab.run_random_steps(40)
}
