// The saved walk, which all tabs share.
import test_tabs { wait }
import ../helpers {
  are_at, be_refused, choose, cross, gauge, heading, noted, offer, open_game, reload, says, set_out,
  walk_crossing,
}

with test_tabs

test "other crossings burn no oil, and a damaged walk takes nothing with it" {
  set_time_limit(180s)
  tab = set_out([
    ("five-fingers", `{"best_tries":[[1,1]]}`),
    ("five-fingers-last-offer", "8"),
    ("five-fingers-under-way/8", `{"moves":[{"agreed":2}]}`),
  ])
  cross(tab, 1)
  tab.click("Next crossing")
  be_refused(tab, 2)
  choose(tab, "The Greedy Wall")
  offer(tab, [3, 2])
  tab.press("r")
  choose(tab, "The Lantern Walk")
  expect gauge(tab) == "Crossing 2, 14 drops"

  tab.store(:local, "five-fingers-walk", each(`{"seed":3,"mov`, `{"seed":3,"moves":["went_on"]}`))
  reload(tab)
  expect heading(tab) == ["The Greedy Wall", "0 of 4 leaps · try 2"]
  expect noted(tab) == [
    "The Lantern Walk best 1 gate",
    "A Hand Under Cloth crossed in 1 try",
    "The Greedy Wall under way",
    "The Last Lamp under way",
  ]
  choose(tab, "The Lantern Walk")
  expect gauge(tab) == "Crossing 1, 15 drops"
}

test "a walk whose save is damaged while it's open starts afresh at the next move" {
  set_time_limit(120s)
  tab = set_out()
  be_refused(tab, 1)
  tab.store(:local, "five-fingers-walk", "[".repeat(100_000))
  tab.press("4")
  expect gauge(tab) == "Crossing 1, 15 drops" and noted(tab) == []
}

test "a tab that's behind catches up instead of offering or retrying" {
  set_time_limit(180s)
  first = set_out()
  be_refused(first, 1)
  second = open_game()
  expect gauge(second) == "Crossing 1, 14 drops"
  be_refused(first, 1, times: 2)
  second.press(each("4", "2", "r"))
  expect gauge(second) == "Crossing 1, 12 drops" and says(second, "it has caught up")
  be_refused(second, 1)
  expect gauge(second) == "Crossing 1, 11 drops" and says(second, "they squeeze back")
  reload(first)
  expect gauge(first) == "Crossing 1, 11 drops" and are_at(first, 0, 0)
}

test "a tab that catches up on a fall tells of the fall, and can try again" {
  set_time_limit(120s)
  first = set_out(seed: 5)
  offer(first, [4])
  second = open_game(size: :small)
  offer(first, [2])
  offer(second, [3])
  expect are_at(second, 2, 3) and gauge(second) == "Crossing 1, 14 drops"
  expect says(second, "They landed, and you woke a camel.")
  second.click("Try again")
  expect heading(second)[1] == "0 of 4 leaps · try 2" and gauge(second) == "Crossing 1, 12 drops"
}

test "two tabs can't count one gate twice, go on twice, or replace each other's new walk" {
  set_time_limit(180s)
  first = set_out()
  be_refused(first, 1, times: 14)
  offer(first, [2, 4, 3])
  second = open_game(size: :small)
  for tab in [first, second] { tab.press("1") }
  wait(800ms)
  for tab in [first, second] { expect gauge(tab) == "Crossing 1, 4 drops" }

  first.click("Next crossing")
  be_refused(first, 2, times: 4)
  second.click("Next crossing")
  expect gauge(second) == "Crossing 2, 0 drops"

  wait(800ms)
  first.click("New walk")
  offer(first, walk_crossing(first, 1).route[..1])
  second.click("New walk")
  expect gauge(second) == "Crossing 1, 15 drops" and heading(second)[1] == "1 of 4 leaps · try 1"
}

test "a tab that's behind can't light a walk that has ended" {
  set_time_limit(180s)
  first = set_out()
  second = open_game(size: :small)
  choose(second, "The Lantern Walk")
  be_refused(first, 1, times: 15)
  cross(first, 1)
  second.press("2")
  expect gauge(second) == "Crossing 1, 0 drops" and says(second, "the walk ends")
}

test "if the browser won't save, the walk lasts for the visit, and no reload gives a drop back" {
  set_time_limit(180s)
  tab = set_out()
  cross(tab, 1)
  tab.set_storage_full(true)
  for pressed in ["enter", "3", "3"] { tab.press(pressed) }
  choose(tab, "The Greedy Wall")
  choose(tab, "The Lantern Walk")
  expect gauge(tab) == "Crossing 2, 13 drops"

  has_room_again = each(true, false)
  tab.set_storage_full(not has_room_again)
  tab.press("3")
  reload(tab)
  choose(tab, "The Lantern Walk")
  expect gauge(tab)
    == (if has_room_again { "Crossing 2, 12 drops" } else { "Crossing 1, 15 drops" })
}

test "a walk that couldn't be saved outlasts another tab's look, and gives way to its offer" {
  set_time_limit(180s)
  first = set_out()
  first.set_storage_full(true)
  be_refused(first, 1, times: 3)
  first.set_storage_full(false)
  second = open_game()
  for tab in [second, first] { choose(tab, "The Lantern Walk") }
  expect gauge(first) == "Crossing 1, 12 drops"
  offer(second, walk_crossing(second, 1).route[..1])
  choose(first, "The Lantern Walk")
  expect heading(first)[1] == "1 of 4 leaps · try 1"

  // Nor does it come back when a new walk replaces that one.
  first.store(:local, "five-fingers-walk", `{"seed":4,"moves":[]}`)
  choose(first, "The Lantern Walk")
  expect gauge(first) == "Crossing 1, 15 drops" and are_at(first, 0, 0)
}
