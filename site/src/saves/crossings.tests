// The crossings that are under way.
import test_tabs { css, wait }
import ../helpers {
  are_at, choose, crossing_key, hand, heading, noted, offer, open_game, reload, says,
}

with test_tabs

test "a look at another crossing leaves you stranded, on the same try" {
  set_time_limit(120s)
  tab = open_game()
  choose(tab, "The Greedy Wall")
  offer(tab, [3, 2, 4])
  left = tab.screen()
  choose(tab, "Tea Sellers' Row")
  expect are_at(tab, 0, 0) and noted(tab) == ["The Greedy Wall under way"]
  choose(tab, "The Greedy Wall")
  expect tab.screen() == left and says(tab, "No split of five") and are_at(tab, 7, 3)
  expect heading(tab) == ["The Greedy Wall", "2 of 4 leaps · try 1"]
  tab.click("Try again")
  expect heading(tab) == ["The Greedy Wall", "0 of 4 leaps · try 2"]
}

test "a leap that was in the air has landed, and the next offer is heard at once" {
  set_time_limit(120s)
  tab = open_game()
  tab.click(hand(3))
  reload(tab)
  expect are_at(tab, 3, 2) and says(tab, "You took 3, and they took 2.")
  tab.press("1")
  choose(tab, "The Greedy Wall")
  choose(tab, "A Hand Under Cloth")
  expect are_at(tab, 4, 6) and says(tab, "You took 1, and they took 4.")
  tab.press("4")
  expect says(tab, "They clasp your hand.")
}

test "the next crossing is found as it was left, and the one that was made starts afresh" {
  set_time_limit(120s)
  tab = open_game()
  choose(tab, "The Greedy Wall")
  offer(tab, [2])
  choose(tab, "A Hand Under Cloth")
  offer(tab, [4, 3, 1, 4, 2])
  tab.click("Next crossing")
  expect heading(tab) == ["The Greedy Wall", "1 of 4 leaps · try 1"]
  expect tab.stored(:local, crossing_key(1)) is none
  choose(tab, "A Hand Under Cloth")
  expect are_at(tab, 0, 0) and tab.count(css(".refused")) == 0
}

test "a reload in the air doesn't undo a fall, and no reload counts as a try" {
  set_time_limit(120s)
  tab = open_game()
  choose(tab, "The Brokers' Shade")
  tab.click(hand(1))
  tab.reload()

  // The second click lands where Try again has appeared.
  tab.double_click("Take their hand")
  expect says(tab, "you woke a camel") and are_at(tab, 1, 4)
  expect heading(tab) == ["The Brokers' Shade", "1 of 8 leaps · try 1"]
  wait(800ms)
  tab.click("Try again")
  for _ in 0..3 {
    expect heading(tab) == ["The Brokers' Shade", "0 of 8 leaps · try 2"]
    expect tab.attribute(hand(1), "aria-description") == some("You would fall. They would land.")
    expect says(tab, "Back at the start.")
    reload(tab)
  }
}

test "the browser's own keys for a reload cost no try, and a retry from the title shows its cost" {
  tab = open_game()
  offer(tab, [3])
  for pressed in ["ctrl+r", "meta+r"] { tab.press(pressed) }
  tab.reload()
  expect are_at(tab, 3, 2)
  tab.press("r")
  expect heading(tab) == ["A Hand Under Cloth", "0 of 4 leaps · try 2"]
}

test "a move that couldn't be saved lasts for the visit, and then the last save stands" {
  set_time_limit(120s)
  tab = open_game(size: :small)
  offer(tab, [4])
  tab.set_storage_full(true)
  offer(tab, [3])
  for name in ["The Greedy Wall", "A Hand Under Cloth"] { choose(tab, name) }
  expect are_at(tab, 3, 2)
  reload(tab)
  expect heading(tab) == ["A Hand Under Cloth", "0 of 4 leaps · try 1"] and are_at(tab, 0, 0)
  expect tab.has_text(css("footer [role=status]"), "Refusal 1.")
}

test "a move that couldn't be saved gives way to another tab's later one" {
  set_time_limit(120s)
  tab = open_game()
  tab.set_storage_full(true)
  offer(tab, [4])
  choose(tab, "The Greedy Wall")
  tab.set_storage_full(false)
  offer(open_game(), [3])
  choose(tab, "A Hand Under Cloth")
  expect are_at(tab, 3, 2)
}

test "two tabs keep each other's play on different crossings" {
  set_time_limit(120s)
  (first, second) = (open_game(), open_game())
  choose(first, "The Last Lamp")
  choose(second, "Night Crossing 1")
  first.click(hand(2))
  first.click("Choose a crossing")
  second.click(hand(1))
  wait(300ms)
  expect first.texts(css(".crossings li"))[8..]
    == ["The Last Lamp under way", "Night Crossing 1 under way"]
  reload(first)
  expect heading(first)[0] == "Night Crossing 1" and are_at(first, 1, 4)
  choose(first, "The Last Lamp")
  expect are_at(first, 2, 3)
}

test "on the same crossing the tab that moved last wins, and a retry of nothing isn't a move" {
  set_time_limit(120s)
  (first, second) = (open_game(), open_game())
  offer(first, [3])
  second.press("r")
  expect noted(second) == ["A Hand Under Cloth under way"]
  offer(second, [4])
  choose(first, "The Greedy Wall")
  reload(first)
  expect are_at(first, 0, 0) and first.name_of(css(".refused")) == hand(4)
}

test "choosing the crossing that's open takes up another tab's later play on it" {
  set_time_limit(120s)
  (first, second) = (open_game(), open_game())
  offer(first, [3])
  choose(second, "A Hand Under Cloth")
  offer(second, [1])
  choose(first, "A Hand Under Cloth")
  expect are_at(first, 4, 6) and are_at(second, 4, 6)
}

test "a saved crossing that has your partner on a gap starts afresh, and takes nothing with it" {
  set_time_limit(120s)
  tab = open_game()
  offer(tab, [3, 1, 4, 2])
  for name in ["The Greedy Wall", "The Last Lamp"] {
    choose(tab, name)
    offer(tab, [2])
  }

  expect tab.stored(:local, "five-fingers-under-way/8") == some(`{"moves":[{"agreed":2}]}`)
  tab.store(:local, "five-fingers-under-way/8", `{"moves":[{"agreed":4}]}`)
  reload(tab)
  expect heading(tab) == ["The Greedy Wall", "1 of 4 leaps · try 1"]
  expect noted(tab) == ["A Hand Under Cloth crossed in 1 try", "The Greedy Wall under way"]
  choose(tab, "The Last Lamp")
  expect heading(tab)[1] == "0 of 12 leaps · try 1" and tab.count(css(".refused")) == 0
}

test "a saved crossing that has a walk's move starts afresh" {
  tab = open_game([
    (crossing_key(1), `{"moves":[{"agreed":3},"went_on"]}`),
    (crossing_key(2), `{"moves":[{"agreed":2}]}`),
  ])
  expect heading(tab) == ["A Hand Under Cloth", "0 of 4 leaps · try 1"] and are_at(tab, 0, 0)
  expect noted(tab) == ["The Greedy Wall under way"]
}
