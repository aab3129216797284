import test_tabs { open_tab, wait }
import ./helpers { are_at, hand, open_game, says }

with test_tabs

test "a digit makes one offer however long it's held, and R goes back to the start" {
  tab = open_game()
  tab.key_down("3")
  wait(800ms)
  tab.key_repeat("3")
  tab.key_up("3")
  expect are_at(tab, 3, 2) and says(tab, "Agreed.")
  tab.press("r")
  expect are_at(tab, 0, 0)
}

test "each digit offers its own share" {
  tab = open_game()
  for (digit, you, them) in [("3", 3, 2), ("1", 4, 6), ("4", 8, 7), ("2", 10, 10)] {
    tab.press(digit)
    wait(800ms)
    expect are_at(tab, you, them)
  }
}

test "a digit does nothing after a fall" {
  tab = open_game()
  helpers.choose(tab, "Tea Sellers' Row")
  for digit in ["2", "2", "1"] {
    tab.press(digit)
    wait(800ms)
    expect are_at(tab, 2, 3) and says(tab, "you woke a camel")
  }
}

test "the arrows choose a hand and stop at each end, and Enter offers it once" {
  tab = open_game()
  for _ in 0..2 { tab.press("left") }
  expect tab.is_focused(hand(1))
  for _ in 0..5 { tab.press("right") }
  tab.press("left")
  tab.key_down("enter")
  wait(800ms)
  tab.key_repeat("enter")
  expect are_at(tab, 3, 2) and says(tab, "Agreed.")
}

test "no offer is made from behind a dialog" {
  tab = open_game()
  tab.click("Choose a crossing")
  tab.press("3")
  tab.press("escape")
  wait(800ms)
  expect are_at(tab, 0, 0)
}

test "after a retry, an arrow goes on from the hand that has the focus" {
  tab = open_game()
  for key in ["right", "right", "right", "r", "right"] { tab.press(key) }
  expect tab.is_focused(hand(4))
}

test "the arrows and Enter make an offer from the title" {
  tab = open_tab("/")
  for key in ["right", "right", "right", "enter"] { tab.press(key) }
  expect says(tab, "They clasp your hand.")
}
