import test_tabs
import ./helpers { choose, cross, noted, offer, open_game, reload, set_out }

with test_tabs

const key = "five-fingers-best-walk"

test "a best under 1, or one that can't be read, is none, and a gate is saved as it counts" {
  set_time_limit(180s)
  tab = set_out([(key, each(`{"gates":0}`, `{"gates":-3}`, "many"))])
  expect noted(tab) == []
  offer(tab, [2, 4, 3])
  tab.press("1")
  expect tab.stored(:local, key) == some(`{"gates":1}`)
}

test "a better walk isn't replaced, even by a tab that hasn't heard of it" {
  set_time_limit(120s)
  tab = set_out()
  tab.store(:local, key, `{"gates":4}`, is_heard: false)
  cross(tab, 1)
  expect tab.stored(:local, key) == some(`{"gates":4}`)
}

test "a best that couldn't be saved is saved by the next move, once there's room" {
  set_time_limit(120s)
  tab = set_out()
  tab.set_storage_full(true)
  cross(tab, 1)
  tab.set_storage_full(false)
  tab.press("enter")
  reload(tab)
  expect noted(tab) == ["The Lantern Walk best 1 gate · under way"]
}

test "a best is saved once there's room, though another tab saved after this one couldn't" {
  set_time_limit(180s)
  first = set_out(seed: 5)
  first.set_storage_full(true)
  offer(first, [3, 4, 2, 1])
  first.click("Dismiss")
  first.set_storage_full(false)

  second = set_out(seed: 5)
  offer(second, [3, 4, 2, 1])
  second.close()

  first.click("Next crossing")
  offer(first, [3, 1, 3, 4, 2, 2])
  reload(first)
  expect noted(first) == ["The Lantern Walk best 2 gates · under way"]
}

test "saving what was refused keeps another tab's bests, even if this one hasn't heard of them" {
  set_time_limit(180s)
  tab = set_out()
  tab.set_storage_full(true)
  cross(tab, 1)
  choose(tab, "A Hand Under Cloth")
  offer(tab, [3, 1, 4, 2])
  tab.set_storage_full(false)
  tab.store(:local, key, `{"gates":4}`, is_heard: false)
  tab.store(:local, "five-fingers", `{"best_tries":[[1,5],[3,2]]}`, is_heard: false)
  choose(tab, "The Greedy Wall")
  offer(tab, [2, 1, 3, 4])
  expect tab.stored(:local, key) == some(`{"gates":4}`)
  expect tab.stored(:local, "five-fingers") == some(`{"best_tries":[[1,1],[3,2],[2,1]]}`)
}

test "a walk's gate saves a result that was refused, and a crossing's gate saves such a best" {
  set_time_limit(180s)
  tab = set_out()
  is_walk_first = each(true, false)
  for is_walk in [is_walk_first, not is_walk_first] {
    tab.set_storage_full(is_walk == is_walk_first)
    choose(tab, if is_walk { "The Lantern Walk" } else { "A Hand Under Cloth" })
    offer(tab, if is_walk { [2, 4, 3, 1] } else { [3, 1, 4, 2] })
  }

  expect tab.stored(:local, key) == some(`{"gates":1}`)
  expect tab.stored(:local, "five-fingers") == some(`{"best_tries":[[1,1]]}`)
}
