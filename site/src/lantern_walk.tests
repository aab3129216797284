// The Lantern Walk and the best results, as they're played on the page.
import json
import random
import test_tabs { BrowserTab, css, role, wait }
import ./helpers {
  are_at, be_refused, choose, cross, gauge, hand, heading, noted, offer, open_game, reload, says,
  set_out,
}
import ./kept
import ./rules/drawn
import ./rules/market { Number }
import ./scene
import ./walk

with test_tabs

test "the walk heads the list, is explained, and has the only lantern" {
  set_time_limit(120s)
  tab = open_game()
  tab.click("How to play")
  expect tab.has_text(role(:dialog), "You set out with 15 drops of oil.")
  tab.click("Close")
  tab.click("Choose a crossing")
  expect tab.texts(css(".crossings li"))[..2] == ["The Lantern Walk", "A Hand Under Cloth"]
  tab.click("The Lantern Walk")
  expect heading(tab) == ["The Lantern Walk", "0 of 4 leaps · try 1"] and noted(tab) == []
  expect gauge(tab) == "Crossing 1, 15 drops" and says(tab, "A refusal burns a drop")
  expect tab.has_text(css("footer [role=status]"), "Crossing 1 of the walk, with 15 drops of oil.")
  choose(tab, "Night Crossing 1")
  expect gauge(tab) == ""
}

test "The Last Lamp's gate offers the walk, beside the next crossing" {
  set_time_limit(120s)
  tab = open_game(size: :small)
  choose(tab, "The Last Lamp")
  helpers.offer(tab, market.crossing_at(8).route)
  expect tab.is_focused("Next crossing")
  helpers.expect_to_fit(tab)
  tab.click("The Lantern Walk")
  expect gauge(tab) == "Crossing 1, 15 drops"
}

test "refusals and tries burn oil, a fall doesn't, and a gate gives some back" {
  set_time_limit(120s)
  tab = set_out()
  expect gauge(tab) == "Crossing 1, 15 drops" and noted(tab) == []
  be_refused(tab, 1, times: 2)
  expect gauge(tab) == "Crossing 1, 13 drops" and tab.count(css(".gauge .burnt")) == 2
  expect tab.has_text(css("footer [role=status]"), "Crossing 1 of the walk, with 13 drops")
  tab.press("r")
  expect gauge(tab) == "Crossing 1, 13 drops" and heading(tab)[1] == "0 of 4 leaps · try 1"
  offer(tab, [1])
  expect gauge(tab) == "Crossing 1, 13 drops" and says(tab, "you woke a camel")
  tab.click("Try again")
  expect gauge(tab) == "Crossing 1, 11 drops" and heading(tab)[1] == "0 of 4 leaps · try 2"
  expect tab.name_of(css(".refused")) == hand(4)
  cross(tab, 1)
  expect gauge(tab) == "Crossing 1, 14 drops"
  expect noted(tab) == ["The Lantern Walk best 1 gate · under way"]
}

test "a newly drawn walk's crossings grow longer, and cost nothing if no offer is wrong" {
  set_time_limit(300s)
  tab = open_game(size: :small)
  tab.set_frame_rate(1)
  choose(tab, "The Lantern Walk")
  for index, gate in [10, 15, 20, 25, 30, 30] {
    if index > 0 { tab.press("enter") }
    cross(tab, index + 1)
    expect are_at(tab, gate, gate) and gauge(tab) == "Crossing {index + 1}, 15 drops"
  }

  expect noted(tab) == ["The Lantern Walk best 6 gates · under way"]
}

test "a gate counts once, whatever is retried or reloaded, and the next crossing is kept too" {
  set_time_limit(180s)
  tab = set_out()
  be_refused(tab, 1, times: 5)
  offer(tab, [2, 4, 3])
  tab.press("1")
  expect gauge(tab) == "Crossing 1, 10 drops"
  for _ in 0..2 {
    tab.press("r")
    reload(tab)
    expect are_at(tab, 10, 10) and gauge(tab) == "Crossing 1, 13 drops"
    expect says(tab, " 1 gate counted.")
  }

  // Nor does a retry play the last leap again.
  tab.press("r")
  tab.click("Next crossing")
  expect gauge(tab) == "Crossing 2, 13 drops" and heading(tab)[1] == "0 of 6 leaps · try 1"
  expect tab.count(css(`.offer[aria-description$="You haven't felt their landing."]`)) == 4
  (left, laid) = (tab.screen(), helpers.walk_crossing(tab, 2))
  reload(tab)
  expect tab.screen() == left
  offer(tab, laid.route)
  expect gauge(tab) == "Crossing 2, 15 drops" and says(tab, " 2 gates counted.")
}

test "a lantern that's out stays out, and the gate that's reached in the dark ends the walk" {
  set_time_limit(180s)
  tab = set_out()
  cross(tab, 1)
  tab.click("Next crossing")
  be_refused(tab, 2, times: 14)
  expect gauge(tab) == "Crossing 2, 1 drop" and not tab.is_visible("New walk")
  for pressed in ["4", "r"] { tab.press(pressed) }
  for _ in 0..2 {
    expect gauge(tab) == "Crossing 2, 0 drops" and heading(tab)[1] == "0 of 6 leaps · try 2"
    expect says(tab, "The lantern is out, with 1 gate counted.") and tab.is_visible("New walk")
    reload(tab)
  }

  be_refused(tab, 2)
  expect gauge(tab) == "Crossing 2, 0 drops" and says(tab, "yours is the rest of the five")
  cross(tab, 2)
  tab.press("r")
  expect are_at(tab, 15, 15) and gauge(tab) == "Crossing 2, 0 drops"
  expect says(tab, "with 1 gate counted.")
  expect tab.is_focused("New walk") and not tab.is_visible("Next crossing")
  expect noted(tab) == ["The Lantern Walk best 1 gate"]
  reload(tab)
  expect heading(tab)[0] == "A Hand Under Cloth"
  choose(tab, "The Lantern Walk")
  expect gauge(tab) == "Crossing 1, 15 drops"
}

test "a new walk replaces one whose lantern is out" {
  set_time_limit(180s)
  tab = set_out()
  be_refused(tab, 1, times: 14)
  for (leg, drops) in [(1, 4), (2, 7)] {
    cross(tab, leg)
    expect gauge(tab) == "Crossing {leg}, {drops} drops"
    tab.click("Next crossing")
  }

  be_refused(tab, 3, times: 7)
  expect says(tab, "The lantern is out, with 2 gates counted.")
  given_up = helpers.walk_crossing(tab, 3)
  wait(800ms)
  tab.click("New walk")
  expect gauge(tab) == "Crossing 1, 15 drops" and helpers.walk_crossing(tab, 3) != given_up
  expect noted(tab) == ["The Lantern Walk best 2 gates"]
  cross(tab, 1)
  expect noted(tab) == ["The Lantern Walk best 2 gates · under way"]
}

test "other crossings burn no oil, and a damaged walk takes nothing with it" {
  set_time_limit(180s)
  tab = set_out([
    ("five-fingers", `{"best_tries":[[1,1]]}`),
    ("five-fingers-last-offer", "8"),
    ("five-fingers-under-way/8", `{"moves":[{"agreed":2}]}`),
  ])
  cross(tab, 1)
  tab.click("Next crossing")
  be_refused(tab, 2)
  choose(tab, "The Greedy Wall")
  offer(tab, [3, 2])
  tab.press("r")
  choose(tab, "The Lantern Walk")
  expect gauge(tab) == "Crossing 2, 14 drops"

  tab.store(:local, kept.walk_key, each(`{"seed":3,"mov`, `{"seed":3,"moves":["went_on"]}`))
  reload(tab)
  expect heading(tab) == ["The Greedy Wall", "0 of 4 leaps · try 2"]
  expect noted(tab) == [
    "The Lantern Walk best 1 gate",
    "A Hand Under Cloth crossed in 1 try",
    "The Greedy Wall under way",
    "The Last Lamp under way",
  ]
  choose(tab, "The Lantern Walk")
  expect gauge(tab) == "Crossing 1, 15 drops"
}

test "if the browser won't save, the walk lasts for the visit, and no reload gives a drop back" {
  set_time_limit(180s)
  tab = set_out()
  cross(tab, 1)
  tab.set_storage_full(true)
  for pressed in ["enter", "3", "3"] { tab.press(pressed) }
  choose(tab, "The Greedy Wall")
  choose(tab, "The Lantern Walk")
  expect gauge(tab) == "Crossing 2, 13 drops"

  has_room_again = each(true, false)
  tab.set_storage_full(not has_room_again)
  tab.press("3")
  reload(tab)
  choose(tab, "The Lantern Walk")
  expect gauge(tab)
    == (if has_room_again { "Crossing 2, 12 drops" } else { "Crossing 1, 15 drops" })
}

test "a tab that's behind catches up instead of offering or retrying" {
  set_time_limit(180s)
  first = set_out()
  be_refused(first, 1)
  second = open_game()
  expect gauge(second) == "Crossing 1, 14 drops"
  be_refused(first, 1, times: 2)
  second.press(each("4", "2", "r"))
  expect gauge(second) == "Crossing 1, 12 drops" and says(second, "it has caught up")
  be_refused(second, 1)
  expect gauge(second) == "Crossing 1, 11 drops" and says(second, "they squeeze back")
  reload(first)
  expect gauge(first) == "Crossing 1, 11 drops" and are_at(first, 0, 0)
}

test "two tabs can't count one gate twice, go on twice, or replace each other's new walk" {
  set_time_limit(180s)
  first = set_out()
  be_refused(first, 1, times: 14)
  offer(first, [2, 4, 3])
  second = open_game(size: :small)
  for tab in [first, second] { tab.press("1") }
  wait(800ms)
  for tab in [first, second] { expect gauge(tab) == "Crossing 1, 4 drops" }

  first.click("Next crossing")
  be_refused(first, 2, times: 4)
  second.click("Next crossing")
  expect gauge(second) == "Crossing 2, 0 drops"

  wait(800ms)
  first.click("New walk")
  offer(first, helpers.walk_crossing(first, 1).route[..1])
  second.click("New walk")
  expect gauge(second) == "Crossing 1, 15 drops" and heading(second)[1] == "1 of 4 leaps · try 1"
}

test "a tab that's behind can't light a walk that has ended" {
  set_time_limit(180s)
  first = set_out()
  second = open_game(size: :small)
  choose(second, "The Lantern Walk")
  be_refused(first, 1, times: 15)
  cross(first, 1)
  second.press("2")
  expect gauge(second) == "Crossing 1, 0 drops" and says(second, "the walk ends")
}

test "a walk that couldn't be saved outlasts another tab's look, and gives way to its offer" {
  set_time_limit(180s)
  first = set_out()
  first.set_storage_full(true)
  be_refused(first, 1, times: 3)
  first.set_storage_full(false)
  second = open_game()
  for tab in [second, first] { choose(tab, "The Lantern Walk") }
  expect gauge(first) == "Crossing 1, 12 drops"
  offer(second, helpers.walk_crossing(second, 1).route[..1])
  choose(first, "The Lantern Walk")
  expect heading(first)[1] == "1 of 4 leaps · try 1"

  // Nor does it come back when a new walk replaces that one.
  first.store(:local, kept.walk_key, `{"seed":4,"moves":[]}`)
  choose(first, "The Lantern Walk")
  expect gauge(first) == "Crossing 1, 15 drops" and are_at(first, 0, 0)
}

test "a walk whose save is damaged while it's open starts afresh at the next move" {
  set_time_limit(120s)
  tab = set_out()
  be_refused(tab, 1)
  tab.store(:local, kept.walk_key, "[".repeat(100_000))
  tab.press("4")
  expect gauge(tab) == "Crossing 1, 15 drops" and noted(tab) == []
}

test "a walk survives someone who clicks at random" {
  set_time_limit(180s)
  tab = set_out()
  be_refused(tab, 1, times: 13)
  tab.run_random_steps(40)
}

// The first refusal now strands you, and once didn't.
test "an older walk that went on bargaining past the new crosses keeps its oil and its gates" {
  set_time_limit(120s)
  stranding = `{"agreed":2},{"agreed":2},{"refused":4},{"refused":3},{"refused":2}`
  across = `{"agreed":2},{"agreed":4},{"agreed":3},{"agreed":1}`
  tab = helpers.open_game([
    (kept.walk_key, `{"seed":3,"moves":[` + stranding + `,"retried",` + across + `,"went_on"]}`),
  ])
  expect gauge(tab) == "Crossing 2, 13 drops"
  be_refused(tab, 2)
  reload(tab)
  expect gauge(tab) == "Crossing 2, 12 drops"
}

// The fewest tries at each of the first three crossings, and the most gates in a walk.
data Bests { tries: List<Int?> = [none, none, none], gates: Int = 0 }

fn better_of(ours: Bests, theirs: Bests) -> Bests {
  Bests {
    tries: List.filled_by(3, i => [ours.tries[i], theirs.tries[i]].filter_map(it => it).min()),
    gates: max(ours.gates, theirs.gates),
  }
}

fn expect_listed(tab: BrowserTab, bests: Bests) {
  var rows = List<Text>()
  if bests.gates > 0 {
    rows.push("The Lantern Walk best {bests.gates.with_noun("gate", "gates")}")
  }

  for index, best in bests.tries {
    tries = best else continue
    rows.push("{market.name(index + 1)} crossed in {tries.with_noun("try", "tries")}")
  }

  found = noted(tab).map(row => row.replace(" · under way", ""))
  expect found.filter(row => not row.ends_with("under way")) == rows
}

// These two take up a save that's one leap from a gate, since playing it all would be slow.
fn reach_gate(tab: BrowserTab, number: Number, tries: Int) -> Bests {
  route = market.crossing_at(number).route
  var moves = List<scene.Move>()
  for _ in 1..tries { moves.extend([:agreed(route[0]), :retried]) }
  for share in route[..route.size - 1] { moves.push(:agreed(share)) }
  tab.store(:local, "{kept.key_prefix}{number}", `{"moves":` + json.encode(moves) + "}")
  choose(tab, market.name(number))
  tab.press("{route[route.size - 1]}")
  Bests { tries: List.filled_by(3, i => if i + 1 == number { some(tries) } else { none }) }
}

fn count_gates(tab: BrowserTab, seed: Int, gates: Int) -> Bests {
  var moves = List<walk.WalkMove>()
  for leg in 1..=gates {
    if leg > 1 { moves.push(:went_on) }
    for share in drawn.crossing_from(seed, leg).route { moves.push(:agreed(share)) }
  }

  some(:agreed(last)) = moves.pop() else panic("a crossing ends with a leap")
  tab.store(:local, kept.walk_key, `{"seed":` + "{seed}" + `,"moves":` + json.encode(moves) + "}")
  choose(tab, "The Lantern Walk")
  tab.press("{last}")
  Bests { gates }
}

// Later gates tend to be better ones, so that there's still something to lose.
test "whatever failed before, a gate saves all of its tab's bests, and each tab lists the better" {
  set_time_limit(300s)
  var rng = random.new(each(0..4))
  tabs = [open_game(size: :small), open_game(size: :small)]
  for tab in tabs { tab.set_frame_rate(1) }

  var in_browser = Bests {}, reached = [Bests {}, Bests {}]
  for turn in 0..12 {
    player = rng.below(2)
    is_full = rng.chance(0.4)
    for tab in tabs { tab.set_storage_full(is_full) }
    latest = if rng.chance(0.4) {
      count_gates(tabs[player], turn, 1 + turn / 3 + rng.below(2))
    } else {
      reach_gate(tabs[player], 1 + rng.below(3), 12 - turn + rng.below(4))
    }

    reached[player] = better_of(reached[player], latest)
    if not is_full { in_browser = better_of(in_browser, reached[player]) }
    wait(300ms)
    for index, tab in tabs {
      while tab.is_visible("Dismiss") { tab.click("Dismiss") }
      expect_listed(tab, better_of(in_browser, reached[index]))
    }
  }

  reload(tabs[0])
  expect_listed(tabs[0], in_browser)
}
