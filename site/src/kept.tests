import test_tabs { css, wait }
import ./helpers { are_at, choose, hand, heading, noted, offer, open_game, reload, says }

with test_tabs

test "a look at another crossing leaves you stranded, on the same try" {
  set_time_limit(120s)
  tab = open_game()
  choose(tab, "The Greedy Wall")
  offer(tab, [3, 2, 4])
  left = tab.screen()
  choose(tab, "Tea Sellers' Row")
  expect are_at(tab, 0, 0) and noted(tab) == ["The Greedy Wall under way"]
  choose(tab, "The Greedy Wall")
  expect tab.screen() == left and says(tab, "No split of five") and are_at(tab, 7, 3)
  expect heading(tab) == ["The Greedy Wall", "2 of 4 leaps · try 1"]
  tab.click("Try again")
  expect heading(tab) == ["The Greedy Wall", "0 of 4 leaps · try 2"]
}

test "a leap that was in the air has landed, and the next offer is heard at once" {
  set_time_limit(120s)
  tab = open_game()
  tab.click(hand(3))
  reload(tab)
  expect are_at(tab, 3, 2) and says(tab, "You took 3, and they took 2.")
  tab.press("1")
  choose(tab, "The Greedy Wall")
  choose(tab, "A Hand Under Cloth")
  expect are_at(tab, 4, 6) and says(tab, "You took 1, and they took 4.")
  tab.press("4")
  expect says(tab, "They clasp your hand.")
}

test "the next crossing is found as it was left, and the one that was made starts afresh" {
  set_time_limit(120s)
  tab = open_game()
  choose(tab, "The Greedy Wall")
  offer(tab, [2])
  choose(tab, "A Hand Under Cloth")
  offer(tab, [4, 3, 1, 4, 2])
  tab.click("Next crossing")
  expect heading(tab) == ["The Greedy Wall", "1 of 4 leaps · try 1"]
  expect tab.stored(:local, key(1)) is none
  choose(tab, "A Hand Under Cloth")
  expect are_at(tab, 0, 0) and tab.count(css(".refused")) == 0
}

test "a reload opens on the crossing of the last offer, which goes on as if you had stayed" {
  set_time_limit(180s)
  tab = open_game()
  choose(tab, "The Last Lamp")
  offer(tab, [4, 2])
  tab.press("r")
  offer(tab, [2])
  tab.reload()
  expect tab.texts(css("h1")) == ["Five Fingers Between Us"]
  tab.click("Take their hand")
  expect heading(tab) == ["The Last Lamp", "1 of 12 leaps · try 2"] and are_at(tab, 2, 3)
  offer(tab, [4, 3, 2, 4, 1, 1, 4, 4, 2, 1, 2])
  expect tab.is_visible("Both at the gate: 30 fingers each, 1 refusal, 2 tries.")
  reload(tab)
  expect heading(tab) == ["A Hand Under Cloth", "0 of 4 leaps · try 1"]
}

test "a reload in the air doesn't undo a fall, and no reload counts as a try" {
  set_time_limit(120s)
  tab = open_game()
  choose(tab, "The Brokers' Shade")
  tab.click(hand(1))
  tab.reload()

  // The second click lands where Try again has appeared.
  tab.double_click("Take their hand")
  expect says(tab, "you woke a camel") and are_at(tab, 1, 4)
  expect heading(tab) == ["The Brokers' Shade", "1 of 8 leaps · try 1"]
  wait(800ms)
  tab.click("Try again")
  for _ in 0..3 {
    expect heading(tab) == ["The Brokers' Shade", "0 of 8 leaps · try 2"]
    expect tab.attribute(hand(1), "aria-description") == some("You would fall. They would land.")
    expect says(tab, "Back at the start.")
    reload(tab)
  }
}

test "neither a look, a retry nor an unanswered offer changes where the page opens" {
  set_time_limit(120s)
  tab = open_game()
  choose(tab, "The Brokers' Shade")
  offer(tab, [1])
  choose(tab, "The Last Lamp")
  offer(tab, [4])
  choose(tab, "The Brokers' Shade")
  for pressed in ["3", "r"] { tab.press(pressed) }
  expect heading(tab)[1] == "0 of 8 leaps · try 2"
  reload(tab)
  expect heading(tab) == ["The Last Lamp", "0 of 12 leaps · try 1"]
}

test "the browser's own keys for a reload cost no try, and a retry from the title shows its cost" {
  tab = open_game()
  offer(tab, [3])
  for pressed in ["ctrl+r", "meta+r"] { tab.press(pressed) }
  tab.reload()
  expect are_at(tab, 3, 2)
  tab.press("r")
  expect heading(tab) == ["A Hand Under Cloth", "0 of 4 leaps · try 2"]
}

test "once the last leap is agreed only the result is kept, until another offer is answered" {
  set_time_limit(120s)
  tab = open_game()
  offer(tab, [3, 1, 4])
  tab.click(hand(2))
  reload(tab)
  expect heading(tab)[0] == "The Greedy Wall"
  choose(tab, "A Hand Under Cloth")
  tab.press("r")
  expect noted(tab) == ["A Hand Under Cloth crossed in 1 try"]
  expect tab.count(css(`.offer[aria-description$="You haven't felt their landing."]`)) == 4
  offer(tab, [4])
  expect noted(tab) == ["A Hand Under Cloth crossed in 1 try · under way"]
}

test "night crossings that were played stay listed, past one whose result counts as none" {
  set_time_limit(120s)
  tab = open_game([
    ("five-fingers", `{"best_tries":[[9,0],[10,2],[-1,1]]}`),
    (key(11), `{"moves":[{"agreed":1}]}`),
  ])
  expect noted(tab) == ["Night Crossing 2 crossed in 2 tries", "Night Crossing 3 under way"]
  choose(tab, "Night Crossing 3")
  expect are_at(tab, 1, 4)
}

test "if the browser won't save, crossings and results last for the visit" {
  set_time_limit(180s)
  tab = open_game()
  offer(tab, [3])
  tab.set_storage_full(true)
  offer(tab, [1])
  choose(tab, "The Greedy Wall")
  offer(tab, [2])
  choose(tab, "A Hand Under Cloth")
  expect are_at(tab, 4, 6)
  offer(tab, [4, 2])
  expect noted(tab) == ["A Hand Under Cloth crossed in 1 try", "The Greedy Wall under way"]

  // Once there's room, the next move saves all of its crossing, and the next result all results.
  tab.set_storage_full(false)
  choose(tab, "The Greedy Wall")
  tab.press("1")
  expect tab.stored(:local, key(2)) == some(`{"moves":[{"agreed":2},{"agreed":1}]}`)
  for pressed in ["3", "4"] {
    wait(800ms)
    tab.press(pressed)
  }

  reload(tab)
  expect noted(tab) == ["A Hand Under Cloth crossed in 1 try", "The Greedy Wall crossed in 1 try"]
}

test "a move that couldn't be saved gives way to another tab's later one" {
  set_time_limit(120s)
  tab = open_game()
  tab.set_storage_full(true)
  offer(tab, [4])
  choose(tab, "The Greedy Wall")
  tab.set_storage_full(false)
  offer(open_game(), [3])
  choose(tab, "A Hand Under Cloth")
  expect are_at(tab, 3, 2)
}

test "two tabs keep each other's play on different crossings" {
  set_time_limit(120s)
  (first, second) = (open_game(), open_game())
  choose(first, "The Last Lamp")
  choose(second, "Night Crossing 1")
  first.click(hand(2))
  first.click("Choose a crossing")
  second.click(hand(1))
  wait(300ms)
  expect first.texts(css(".crossings li"))[8..]
    == ["The Last Lamp under way", "Night Crossing 1 under way"]
  reload(first)
  expect heading(first)[0] == "Night Crossing 1" and are_at(first, 1, 4)
  choose(first, "The Last Lamp")
  expect are_at(first, 2, 3)
}

test "on the same crossing the tab that moved last wins, and a retry of nothing isn't a move" {
  set_time_limit(120s)
  (first, second) = (open_game(), open_game())
  offer(first, [3])
  second.press("r")
  expect noted(second) == ["A Hand Under Cloth under way"]
  offer(second, [4])
  choose(first, "The Greedy Wall")
  reload(first)
  expect are_at(first, 0, 0) and first.name_of(css(".refused")) == hand(4)
}

test "choosing the crossing that's open takes up another tab's later play on it" {
  set_time_limit(120s)
  (first, second) = (open_game(), open_game())
  offer(first, [3])
  choose(second, "A Hand Under Cloth")
  offer(second, [1])
  choose(first, "A Hand Under Cloth")
  expect are_at(first, 4, 6) and are_at(second, 4, 6)
}

test "a kept crossing that has your partner on a gap starts afresh, and takes nothing with it" {
  set_time_limit(120s)
  tab = open_game()
  offer(tab, [3, 1, 4, 2])
  for name in ["The Greedy Wall", "The Last Lamp"] {
    choose(tab, name)
    offer(tab, [2])
  }

  expect tab.stored(:local, "five-fingers-under-way/8") == some(`{"moves":[{"agreed":2}]}`)
  tab.store(:local, "five-fingers-under-way/8", `{"moves":[{"agreed":4}]}`)
  reload(tab)
  expect heading(tab) == ["The Greedy Wall", "1 of 4 leaps · try 1"]
  expect noted(tab) == ["A Hand Under Cloth crossed in 1 try", "The Greedy Wall under way"]
  choose(tab, "The Last Lamp")
  expect heading(tab)[1] == "0 of 12 leaps · try 1" and tab.count(css(".refused")) == 0
}

test "the page opens on a save that's damaged in every way, and keeps the parts that are sound" {
  set_time_limit(120s)
  tab = open_game([
    ("five-fingers", `{"best_tries":[[3,4]]}`),
    ("five-fingers-last-offer", each("0", "lamp", "9223372036854775807")),
    (key(1), `{"moves":[{"agreed":3},{"agreed":1},{"agreed":4},{"agreed":2}]}`),
    (key(2), `{"moves":[{"agreed":2}]}`),
    (key(3), `{"moves":[{"agreed":3`),
    (key(4), `{"moves":[{"agreed":5}]}`),
    (key(5), `{"moves":[]}`),
    (key(6), "null"),
    (key(7), "[".repeat(100_000)),
    (key(8), ""),
    ("{key_prefix}0", `{"moves":[{"agreed":2}]}`),
    ("{key_prefix}08", `{"moves":[{"agreed":2}]}`),
    ("{key_prefix}lamp", `{"moves":[{"agreed":2}]}`),
  ])
  expect heading(tab) == ["A Hand Under Cloth", "0 of 4 leaps · try 1"]
  expect noted(tab) == ["The Greedy Wall under way", "Tea Sellers' Row crossed in 4 tries"]
}

test "an older save that the new crosses strand comes back stranded, and takes no new offer" {
  set_time_limit(120s)
  saved = `{"moves":[{"agreed":3},{"agreed":4},{"refused":3},{"refused":3}]}`
  tab = open_game([("five-fingers-last-offer", "3"), (key(3), saved)])
  expect are_at(tab, 7, 3) and tab.has_text(css("footer [role=status]"), "Refusal 2.")
  tab.press("4")
  expect tab.stored(:local, key(3)) == some(saved)
  tab.click("Try again")
  reload(tab)
  expect heading(tab) == ["Tea Sellers' Row", "0 of 6 leaps · try 2"]
}
