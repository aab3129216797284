import test_tabs { css, wait }
import ./helpers { are_at, choose, hand, heading, offer, open_game, reload, says }

with test_tabs

test "a look at another crossing leaves you stranded, on the same try" {
  set_time_limit(120s)
  tab = open_game()
  choose(tab, "The Greedy Wall")
  offer(tab, [3, 2, 4])
  left = tab.screen()
  choose(tab, "Tea Sellers' Row")
  expect are_at(tab, 0, 0)
  choose(tab, "The Greedy Wall")
  expect tab.screen() == left and says(tab, "No split of five") and are_at(tab, 7, 3)
  expect heading(tab) == ["The Greedy Wall", "2 of 4 leaps · try 1"]
  tab.click("Try again")
  expect heading(tab) == ["The Greedy Wall", "0 of 4 leaps · try 2"]
}

test "a leap that was in the air has landed, and the next offer is heard at once" {
  tab = open_game()
  tab.click(hand(3))
  reload(tab)
  expect are_at(tab, 3, 2) and says(tab, "You took 3, and they took 2.")
  tab.press("1")
  choose(tab, "The Greedy Wall")
  choose(tab, "A Hand Under Cloth")
  expect are_at(tab, 4, 6) and says(tab, "You took 1, and they took 4.")
  tab.press("4")
  expect says(tab, "They clasp your hand.")
}

test "the next crossing is found as it was left, and the one that was made starts afresh" {
  set_time_limit(120s)
  tab = open_game()
  choose(tab, "The Greedy Wall")
  offer(tab, [2])
  choose(tab, "A Hand Under Cloth")
  offer(tab, [4, 3, 1, 4, 2])
  tab.click("Next crossing")
  expect heading(tab) == ["The Greedy Wall", "1 of 4 leaps · try 1"]
  expect tab.stored(:local, key(1)) is none
  choose(tab, "A Hand Under Cloth")
  expect are_at(tab, 0, 0) and tab.count(css(".refused")) == 0
}
