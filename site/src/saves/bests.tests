// The best results and the best walk.
import json
import random
import test_tabs { BrowserTab, css, wait }
import ../helpers {
  choose, cross, crossing_key, hand, heading, noted, offer, open_game, reload, set_out,
}
import ../rules/drawn
import ../rules/market { Number }
import ../scene

with test_tabs

test "a crossing is remembered, even if the page is reloaded during its last leap" {
  tab = open_game()
  offer(tab, [3])
  tab.click("Back to the start")
  offer(tab, [3, 1, 4])
  tab.click(hand(2))
  tab.reload()
  tab.click("Take their hand")
  expect heading(tab)[0] == "The Greedy Wall"
  tab.click("Choose a crossing")
  expect tab.texts(css(".crossings li"))[1..3]
    == ["A Hand Under Cloth crossed in 2 tries", "The Greedy Wall"]
}

test "results that were saved on an earlier visit are read, and a worse one doesn't replace them" {
  set_time_limit(120s)
  tab = open_game([("five-fingers", `{"best_tries":[[1,1],[3,4]]}`)])
  expect heading(tab)[0] == "The Greedy Wall"
  choose(tab, "A Hand Under Cloth")
  offer(tab, [3])
  tab.press("r")
  offer(tab, [3, 1, 4, 2])
  expect tab.is_visible("Both at the gate: 10 fingers each, 0 refusals, 2 tries.")
  expect tab.stored(:local, "five-fingers") == some(`{"best_tries":[[1,1],[3,4]]}`)
}

// No claim reaches from a key to the scene, or from the ledger to the browser's storage.
test "an evening of play saves each crossing in turn, and keeps all those before it" {
  set_time_limit(300s)
  tab = open_game(size: :small)
  tab.set_frame_rate(1)
  var entries = List<Text>()
  for number in 1..=9 {
    for share in market.crossing_at(number).route {
      tab.press("{share}")
      wait(800ms)
    }

    entries.push("[{number},1]")
    expect tab.stored(:local, "five-fingers") == some(`{"best_tries":[` + entries.join(",") + "]}")
    tab.press("enter")
  }

  expect heading(tab)[0] == "Night Crossing 2"
}

test "two tabs that are played at once keep each other's results" {
  set_time_limit(120s)
  (first, second) = (open_game(), open_game())
  choose(second, "The Greedy Wall")
  offer(first, [3, 1, 4])
  offer(second, [2, 1, 3])
  first.click(hand(2))
  second.click(hand(4))
  for tab in [first, second] {
    tab.click("Choose a crossing")
    expect tab.texts(css(".crossings li"))[1..4] == [
      "A Hand Under Cloth crossed in 1 try",
      "The Greedy Wall crossed in 1 try",
      "Tea Sellers' Row",
    ]
  }
}

test "a result under 1 counts as none, and the other results stay" {
  set_time_limit(120s)
  tab = open_game([("five-fingers", `{"best_tries":[[1,0],[2,-3],[3,4]]}`)])
  expect heading(tab)[0] == "A Hand Under Cloth"
  expect noted(tab) == ["Tea Sellers' Row crossed in 4 tries"]
  offer(tab, [3, 1, 4, 2])
  expect noted(tab)
    == ["A Hand Under Cloth crossed in 1 try", "Tea Sellers' Row crossed in 4 tries"]
}

test "whatever is saved in place of one result, just the possible results are listed" {
  set_time_limit(120s)
  entry = each("[2,0]", "[2,0.5]", "[2,-1e30]", `[2,"one"]`, "[2]", "null", "[3,0]", "[3,9]")
  tab = open_game([("five-fingers", `{"best_tries":[[1,1],[3,4],` + entry + ",[4,2]]}")])
  expect noted(tab) == [
    "A Hand Under Cloth crossed in 1 try",
    "Tea Sellers' Row crossed in 4 tries",
    "The Water Troughs crossed in 2 tries",
  ]
}

test "a best under 1, or one that can't be read, is none, and a gate is saved as it counts" {
  set_time_limit(180s)
  tab = set_out([("five-fingers-best-walk", each(`{"gates":0}`, `{"gates":-3}`, "many"))])
  expect noted(tab) == []
  offer(tab, [2, 4, 3])
  tab.press("1")
  expect tab.stored(:local, "five-fingers-best-walk") == some(`{"gates":1}`)
}

test "a better walk isn't replaced, even by a tab that hasn't heard of it" {
  set_time_limit(120s)
  tab = set_out()
  tab.store(:local, "five-fingers-best-walk", `{"gates":4}`, is_heard: false)
  cross(tab, 1)
  expect tab.stored(:local, "five-fingers-best-walk") == some(`{"gates":4}`)
}

test "results are saved once there's room, though another tab saved after this one couldn't" {
  set_time_limit(180s)
  first = open_game(size: :small)
  first.set_storage_full(true)
  offer(first, [3, 1, 4, 2])
  first.click("Dismiss")
  first.set_storage_full(false)

  is_same_crossing = each(false, true)
  second = open_game(size: :small)
  if not is_same_crossing { choose(second, "The Greedy Wall") }
  offer(second, if is_same_crossing { [3, 1, 4, 2] } else { [2, 1, 3, 4] })
  second.close()
  if is_same_crossing {
    choose(first, "The Greedy Wall")
    offer(first, [2, 1, 3, 4])
  }

  both: List<Text> = ["A Hand Under Cloth crossed in 1 try", "The Greedy Wall crossed in 1 try"]
  expect noted(first) == both
  choose(first, "Tea Sellers' Row")
  offer(first, [3, 1, 3, 4, 3, 1])
  reload(first)
  expect noted(first) == both + ["Tea Sellers' Row crossed in 1 try"]
}

test "a best that couldn't be saved is saved by the next move, once there's room" {
  set_time_limit(120s)
  tab = set_out()
  tab.set_storage_full(true)
  cross(tab, 1)
  tab.set_storage_full(false)
  tab.press("enter")
  reload(tab)
  expect noted(tab) == ["The Lantern Walk best 1 gate · under way"]
}

test "a best is saved once there's room, though another tab saved after this one couldn't" {
  set_time_limit(180s)
  first = set_out(seed: 5)
  first.set_storage_full(true)
  offer(first, [3, 4, 2, 1])
  first.click("Dismiss")
  first.set_storage_full(false)

  second = set_out(seed: 5)
  offer(second, [3, 4, 2, 1])
  second.close()

  first.click("Next crossing")
  offer(first, [3, 1, 3, 4, 2, 2])
  reload(first)
  expect noted(first) == ["The Lantern Walk best 2 gates · under way"]
}

test "saving again after a failure keeps another tab's bests, even if this one hasn't heard of them" {
  set_time_limit(180s)
  tab = set_out()
  tab.set_storage_full(true)
  cross(tab, 1)
  choose(tab, "A Hand Under Cloth")
  offer(tab, [3, 1, 4, 2])
  tab.set_storage_full(false)
  tab.store(:local, "five-fingers-best-walk", `{"gates":4}`, is_heard: false)
  tab.store(:local, "five-fingers", `{"best_tries":[[1,5],[3,2]]}`, is_heard: false)
  choose(tab, "The Greedy Wall")
  offer(tab, [2, 1, 3, 4])
  expect tab.stored(:local, "five-fingers-best-walk") == some(`{"gates":4}`)
  expect tab.stored(:local, "five-fingers") == some(`{"best_tries":[[1,1],[3,2],[2,1]]}`)
}

test "a walk's gate saves a result that couldn't be saved, and a crossing's gate saves such a best" {
  set_time_limit(180s)
  tab = set_out()
  is_walk_first = each(true, false)
  for is_walk in [is_walk_first, not is_walk_first] {
    tab.set_storage_full(is_walk == is_walk_first)
    choose(tab, if is_walk { "The Lantern Walk" } else { "A Hand Under Cloth" })
    offer(tab, if is_walk { [2, 4, 3, 1] } else { [3, 1, 4, 2] })
  }

  expect tab.stored(:local, "five-fingers-best-walk") == some(`{"gates":1}`)
  expect tab.stored(:local, "five-fingers") == some(`{"best_tries":[[1,1]]}`)
}

test "one gate of a walk saves every result that couldn't be saved" {
  set_time_limit(180s)
  tab = set_out(seed: 5)
  tab.set_storage_full(true)
  for number in 1..=2 {
    choose(tab, market.name(number))
    offer(tab, market.crossing_at(number).route)
  }

  tab.set_storage_full(false)
  choose(tab, "The Lantern Walk")
  offer(tab, [3, 4, 2, 1])
  reload(tab)
  expect noted(tab) == [
    "The Lantern Walk best 1 gate · under way",
    "A Hand Under Cloth crossed in 1 try",
    "The Greedy Wall crossed in 1 try",
  ]
}

// The fewest tries at each of the first three crossings, and the most gates in a walk.
data Bests { tries: List<Int?> = [none, none, none], gates: Int = 0 }

fn better_of(ours: Bests, theirs: Bests) -> Bests {
  Bests {
    tries: List.filled_by(3, i => [ours.tries[i], theirs.tries[i]].filter_map(it => it).min()),
    gates: max(ours.gates, theirs.gates),
  }
}

fn expect_listed(tab: BrowserTab, bests: Bests) {
  var rows = List<Text>()
  if bests.gates > 0 {
    rows.push("The Lantern Walk best {bests.gates.with_noun("gate", "gates")}")
  }

  for index, best in bests.tries {
    tries = best else continue
    rows.push("{market.name(index + 1)} crossed in {tries.with_noun("try", "tries")}")
  }

  found = noted(tab).map(row => row.replace(" · under way", ""))
  expect found.filter(row => not row.ends_with("under way")) == rows
}

// These two take up a save that's one leap from a gate, since playing it all would be slow.
fn reach_gate(tab: BrowserTab, number: Number, tries: Int) -> Bests {
  route = market.crossing_at(number).route
  var moves = List<scene.Move>()
  for _ in 1..tries { moves.extend([:agreed(route[0]), :retried]) }
  for share in route[..route.size - 1] { moves.push(:agreed(share)) }
  tab.store(:local, crossing_key(number), `{"moves":` + json.encode(moves) + "}")
  choose(tab, market.name(number))
  tab.press("{route[route.size - 1]}")
  Bests { tries: List.filled_by(3, i => if i + 1 == number { some(tries) } else { none }) }
}

fn count_gates(tab: BrowserTab, seed: Int, gates: Int) -> Bests {
  var moves = List<scene.Move>()
  for leg in 1..=gates {
    if leg > 1 { moves.push(:went_on) }
    for share in drawn.crossing_from(seed, leg).route { moves.push(:agreed(share)) }
  }

  some(:agreed(last)) = moves.pop() else panic("a crossing ends with a leap")
  tab.store(
    :local,
    "five-fingers-walk",
    `{"seed":` + "{seed}" + `,"moves":` + json.encode(moves) + "}",
  )
  choose(tab, "The Lantern Walk")
  tab.press("{last}")
  Bests { gates }
}

// Later gates tend to be better ones, so that there's still something to lose.
test "whatever failed before, a gate saves all of its tab's bests, and each tab lists the better" {
  set_time_limit(300s)
  var rng = random.new(each(0..4))
  tabs = [open_game(size: :small), open_game(size: :small)]
  for tab in tabs { tab.set_frame_rate(1) }

  var in_browser = Bests {}, reached = [Bests {}, Bests {}]
  for turn in 0..12 {
    player = rng.below(2)
    is_full = rng.chance(0.4)
    for tab in tabs { tab.set_storage_full(is_full) }
    latest = if rng.chance(0.4) {
      count_gates(tabs[player], turn, 1 + turn / 3 + rng.below(2))
    } else {
      reach_gate(tabs[player], 1 + rng.below(3), 12 - turn + rng.below(4))
    }

    reached[player] = better_of(reached[player], latest)
    if not is_full { in_browser = better_of(in_browser, reached[player]) }
    wait(300ms)
    for index, tab in tabs {
      while tab.is_visible("Dismiss") { tab.click("Dismiss") }
      expect_listed(tab, better_of(in_browser, reached[index]))
    }
  }

  reload(tabs[0])
  expect_listed(tabs[0], in_browser)
}
