import test_tabs { css, wait }
import ./helpers { are_at, choose, hand, heading, noted, offer, open_game }

with test_tabs

test "a crossing is remembered, even if the page is reloaded during its last leap" {
  tab = open_game()
  offer(tab, [3])
  tab.click("Back to the start")
  offer(tab, [3, 1, 4])
  tab.click(hand(2))
  tab.reload()
  tab.click("Take their hand")
  expect heading(tab)[0] == "The Greedy Wall"
  tab.click("Choose a crossing")
  expect tab.texts(css(".crossings li"))[1..3]
    == ["A Hand Under Cloth crossed in 2 tries", "The Greedy Wall"]
}

test "another crossing can be chosen in the air, and choosing the same one changes nothing" {
  tab = open_game()
  offer(tab, [3])
  choose(tab, "A Hand Under Cloth")
  expect are_at(tab, 3, 2)
  tab.click(hand(1))
  choose(tab, "The Last Lamp")
  expect heading(tab) == ["The Last Lamp", "0 of 12 leaps · try 1"] and are_at(tab, 0, 0)
}

test "each night crossing opens the next" {
  set_time_limit(120s)
  tab = open_game()
  choose(tab, "Night Crossing 1")
  offer(tab, market.crossing_at(9).route)
  tab.click("Choose a crossing")
  expect tab.texts(css(".crossings li"))[9..]
    == ["Night Crossing 1 crossed in 1 try", "Night Crossing 2"]
}

test "results that were saved on an earlier visit are read, and a worse one doesn't replace them" {
  set_time_limit(120s)
  tab = open_game([("five-fingers", `{"best_tries":[[1,1],[3,4]]}`)])
  expect heading(tab)[0] == "The Greedy Wall"
  choose(tab, "A Hand Under Cloth")
  offer(tab, [3])
  tab.press("r")
  offer(tab, [3, 1, 4, 2])
  expect tab.is_visible("Both at the gate: 10 fingers each, 0 refusals, 2 tries.")
  expect tab.stored(:local, "five-fingers") == some(`{"best_tries":[[1,1],[3,4]]}`)
}

test "two tabs that are played at once keep each other's results" {
  set_time_limit(120s)
  (first, second) = (open_game(), open_game())
  choose(second, "The Greedy Wall")
  offer(first, [3, 1, 4])
  offer(second, [2, 1, 3])
  first.click(hand(2))
  second.click(hand(4))
  for tab in [first, second] {
    tab.click("Choose a crossing")
    expect tab.texts(css(".crossings li"))[1..4] == [
      "A Hand Under Cloth crossed in 1 try",
      "The Greedy Wall crossed in 1 try",
      "Tea Sellers' Row",
    ]
  }
}

// No claim reaches from a key to the scene, or from the ledger to the browser's storage.
test "an evening of play saves each crossing in turn, and keeps all those before it" {
  set_time_limit(300s)
  tab = open_game(size: :small)
  tab.set_frame_rate(1)
  var results = List<Text>()
  for number in 1..=9 {
    for share in market.crossing_at(number).route {
      tab.press("{share}")
      wait(800ms)
    }

    results.push("[{number},1]")
    expect tab.stored(:local, "five-fingers") == some(`{"best_tries":[` + results.join(",") + "]}")
    tab.press("enter")
  }

  expect heading(tab)[0] == "Night Crossing 2"
}

test "a result under 1 counts as none, and the other results stay" {
  set_time_limit(120s)
  tab = open_game([("five-fingers", `{"best_tries":[[1,0],[2,-3],[3,4]]}`)])
  expect heading(tab)[0] == "A Hand Under Cloth"
  expect noted(tab) == ["Tea Sellers' Row crossed in 4 tries"]
  offer(tab, [3, 1, 4, 2])
  expect noted(tab)
    == ["A Hand Under Cloth crossed in 1 try", "Tea Sellers' Row crossed in 4 tries"]
}

test "whatever is saved in place of one result, just the possible results are listed" {
  set_time_limit(120s)
  entry = each("[2,0]", "[2,0.5]", "[2,-1e30]", `[2,"one"]`, "[2]", "null", "[3,0]", "[3,9]")
  tab = open_game([("five-fingers", `{"best_tries":[[1,1],[3,4],` + entry + ",[4,2]]}")])
  expect noted(tab) == [
    "A Hand Under Cloth crossed in 1 try",
    "Tea Sellers' Row crossed in 4 tries",
    "The Water Troughs crossed in 2 tries",
  ]
}

test "results are saved once there's room, though another tab saved after this one couldn't" {
  set_time_limit(180s)
  first = open_game(size: :small)
  first.set_storage_full(true)
  offer(first, [3, 1, 4, 2])
  first.click("Dismiss")
  first.set_storage_full(false)

  is_same_crossing = each(false, true)
  second = open_game(size: :small)
  if not is_same_crossing { choose(second, "The Greedy Wall") }
  offer(second, if is_same_crossing { [3, 1, 4, 2] } else { [2, 1, 3, 4] })
  second.close()
  if is_same_crossing {
    choose(first, "The Greedy Wall")
    offer(first, [2, 1, 3, 4])
  }

  both: List<Text> = ["A Hand Under Cloth crossed in 1 try", "The Greedy Wall crossed in 1 try"]
  expect noted(first) == both
  choose(first, "Tea Sellers' Row")
  offer(first, [3, 1, 3, 4, 3, 1])
  helpers.reload(first)
  expect noted(first) == both + ["Tea Sellers' Row crossed in 1 try"]
}
