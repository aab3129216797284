// What's saved when, and where the page opens.
import test_tabs { BrowserTab, css, wait }
import ./helpers {
  are_at, choose, crossing_key, gauge, hand, heading, noted, offer, open_game, reload, set_out,
}

with test_tabs

// People have these saves, so a change to their keys or their text has to go on reading them.
test "a crossing and a walk are saved as just their moves" {
  set_time_limit(120s)
  tab = set_out(seed: 5)
  for name in ["A Hand Under Cloth", "The Lantern Walk"] {
    choose(tab, name)
    offer(tab, [4, 3])
    tab.press("r")
  }

  offer(tab, [3, 4, 2, 1])
  tab.click("Next crossing")
  expect gauge(tab) == "Crossing 2, 15 drops"
  expect tab.stored(:local, "five-fingers-under-way/1")
    == some(`{"moves":[{"refused":4},{"agreed":3},"retried"]}`)
  expect tab.stored(:local, "five-fingers-walk") == some(
    `{"seed":5,"moves":[{"refused":4},{"agreed":3},"retried",{"agreed":3},{"agreed":4},{"agreed":2},{"agreed":1},"went_on"]}`
  )
  expect tab.stored(:local, "five-fingers-last-offer") == some("null")
}

test "a reload opens on the crossing of the last offer, which goes on as if you had stayed" {
  set_time_limit(180s)
  tab = open_game()
  choose(tab, "The Last Lamp")
  offer(tab, [4, 2])
  tab.press("r")
  offer(tab, [2])
  tab.reload()
  expect tab.texts(css("h1")) == ["Five Fingers Between Us"]
  tab.click("Take their hand")
  expect heading(tab) == ["The Last Lamp", "1 of 12 leaps · try 2"] and are_at(tab, 2, 3)
  offer(tab, [4, 3, 2, 4, 1, 1, 4, 4, 2, 1, 2])
  expect tab.is_visible("Both at the gate: 30 fingers each, 1 refusal, 2 tries.")
  reload(tab)
  expect heading(tab) == ["A Hand Under Cloth", "0 of 4 leaps · try 1"]
}

test "neither a look, a retry nor an unanswered offer changes where the page opens" {
  set_time_limit(120s)
  tab = open_game()
  choose(tab, "The Brokers' Shade")
  offer(tab, [1])
  choose(tab, "The Last Lamp")
  offer(tab, [4])
  choose(tab, "The Brokers' Shade")
  for pressed in ["3", "r"] { tab.press(pressed) }
  expect heading(tab)[1] == "0 of 8 leaps · try 2"
  reload(tab)
  expect heading(tab) == ["The Last Lamp", "0 of 12 leaps · try 1"]
}

test "once the last leap is agreed only the result is kept, until another offer is answered" {
  set_time_limit(120s)
  tab = open_game()
  offer(tab, [3, 1, 4])
  tab.click(hand(2))
  reload(tab)
  expect heading(tab)[0] == "The Greedy Wall"
  choose(tab, "A Hand Under Cloth")
  tab.press("r")
  expect noted(tab) == ["A Hand Under Cloth crossed in 1 try"]
  expect tab.count(css(`.offer[aria-description$="You haven't felt their landing."]`)) == 4
  offer(tab, [4])
  expect noted(tab) == ["A Hand Under Cloth crossed in 1 try · under way"]
}

test "if the browser won't save, crossings and results last for the visit" {
  set_time_limit(180s)
  tab = open_game()
  offer(tab, [3])
  tab.set_storage_full(true)
  offer(tab, [1])
  choose(tab, "The Greedy Wall")
  offer(tab, [2])
  choose(tab, "A Hand Under Cloth")
  expect are_at(tab, 4, 6)
  offer(tab, [4, 2])
  expect noted(tab) == ["A Hand Under Cloth crossed in 1 try", "The Greedy Wall under way"]

  // Once there's room, the next move saves all of its crossing, and the next result all results.
  tab.set_storage_full(false)
  choose(tab, "The Greedy Wall")
  tab.press("1")
  expect tab.stored(:local, crossing_key(2)) == some(`{"moves":[{"agreed":2},{"agreed":1}]}`)
  for pressed in ["3", "4"] {
    wait(800ms)
    tab.press(pressed)
  }

  reload(tab)
  expect noted(tab) == ["A Hand Under Cloth crossed in 1 try", "The Greedy Wall crossed in 1 try"]
}

test "the page opens on a save that's damaged in every way, and keeps the parts that are sound" {
  set_time_limit(120s)
  tab = open_game([
    ("five-fingers", `{"best_tries":[[3,4]]}`),
    ("five-fingers-last-offer", each("0", "lamp", "9223372036854775807")),
    (crossing_key(1), `{"moves":[{"agreed":3},{"agreed":1},{"agreed":4},{"agreed":2}]}`),
    (crossing_key(2), `{"moves":[{"agreed":2}]}`),
    (crossing_key(3), `{"moves":[{"agreed":3`),
    (crossing_key(4), `{"moves":[{"agreed":5}]}`),
    (crossing_key(5), `{"moves":[]}`),
    (crossing_key(6), "null"),
    (crossing_key(7), "[".repeat(100_000)),
    (crossing_key(8), ""),
    ("five-fingers-under-way/0", `{"moves":[{"agreed":2}]}`),
    ("five-fingers-under-way/08", `{"moves":[{"agreed":2}]}`),
    ("five-fingers-under-way/lamp", `{"moves":[{"agreed":2}]}`),
  ])
  expect heading(tab) == ["A Hand Under Cloth", "0 of 4 leaps · try 1"]
  expect noted(tab) == ["The Greedy Wall under way", "Tea Sellers' Row crossed in 4 tries"]
}

test "muting outlasts a reload" {
  tab = open_game()
  tab.click("Mute")
  tab.reload()
  tab.click("Take their hand")
  tab.click("Unmute")
  expect tab.is_visible("Mute")
}

fn shows_whole_crossing(tab: BrowserTab) -> Bool {
  tab.attribute("See the whole crossing", "aria-pressed") == some("true")
}

test "muting is saved and shared by all tabs, and the view of the whole crossing is neither" {
  set_time_limit(120s)
  (first, second) = (open_game(size: :small), open_game(size: :small))
  first.press("v")
  first.click("Mute")
  choose(first, "The Last Lamp")
  offer(first, [2])
  first.press("r")
  expect shows_whole_crossing(first)
  expect not shows_whole_crossing(second) and second.is_visible("Unmute")
  reload(first)
  expect not shows_whole_crossing(first) and first.is_visible("Unmute")
}
