// The list of crossings.
import test_tabs { css }
import ./helpers { are_at, choose, crossing_key, hand, heading, noted, offer, open_game }

with test_tabs

test "another crossing can be chosen in the air, and choosing the same one changes nothing" {
  tab = open_game()
  offer(tab, [3])
  choose(tab, "A Hand Under Cloth")
  expect are_at(tab, 3, 2)
  tab.click(hand(1))
  choose(tab, "The Last Lamp")
  expect heading(tab) == ["The Last Lamp", "0 of 12 leaps · try 1"] and are_at(tab, 0, 0)
}

test "each night crossing opens the next" {
  set_time_limit(120s)
  tab = open_game()
  choose(tab, "Night Crossing 1")
  offer(tab, market.crossing_at(9).route)
  tab.click("Choose a crossing")
  expect tab.texts(css(".crossings li"))[9..]
    == ["Night Crossing 1 crossed in 1 try", "Night Crossing 2"]
}

test "night crossings that were played stay listed, past one whose result counts as none" {
  set_time_limit(120s)
  tab = open_game([
    ("five-fingers", `{"best_tries":[[9,0],[10,2],[-1,1]]}`),
    (crossing_key(11), `{"moves":[{"agreed":1}]}`),
  ])
  expect noted(tab) == ["Night Crossing 2 crossed in 2 tries", "Night Crossing 3 under way"]
  choose(tab, "Night Crossing 3")
  expect are_at(tab, 1, 4)
}
