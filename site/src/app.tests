// The first crossing is:
//   step    0 1 2 3 4 5 6 7 8 9 10
//   yours   # # . # # . # # # . #
//   theirs  # . # . . . # # . . #
import test_tabs { BrowserTab, css, open_tab, role, wait }
import ./helpers { are_at, choose, hand, heading, noted, offer, open_game, says, set_out }

with test_tabs

test "an agreed leap moves you both" {
  tab = open_game()
  tab.click(hand(3))
  expect says(tab, "They clasp your hand.") and are_at(tab, 0, 0)
  wait(800ms)
  expect says(tab, "You took 3, and they took 2.") and are_at(tab, 3, 2)
  expect heading(tab) == ["A Hand Under Cloth", "1 of 4 leaps · try 1"]
}

test "a refusal moves nobody, and its pulses are counted out only for a screen reader" {
  tab = open_game()
  tab.click(hand(4))
  wait(2s)
  expect are_at(tab, 0, 0)
  expect tab.texts(css(".told")) == [
    "They would fall, so they squeeze back. Each pulse is a finger for them, and yours is the rest of the five.",
  ]
  expect tab.has_text(css("footer [role=status]"), "You feel 2 pulses.")
  expect tab.name_of(css(".refused")) == hand(4)
  expect [2, 3, 4].map(share => tab.attribute(hand(share), "aria-description") else "") == [
    "You would fall. You haven't felt their landing.",
    "You would land. They would land.",
    "You would land. They would fall.",
  ]
}

test "a counteroffer can be taken before its pulses are over" {
  tab = open_game()
  tab.click(hand(4))
  offer(tab, [3])
  expect are_at(tab, 3, 2)
}

test "an offer that's made in the air is ignored" {
  tab = open_game()
  tab.click(hand(3))
  tab.press_in(hand(1), "enter")
  wait(2s)
  expect are_at(tab, 3, 2)
}

test "a retry is instant, even in the air, and keeps what was felt" {
  tab = open_game()
  tab.click(hand(4))
  tab.click(hand(3))
  wait(300ms)
  tab.click("Back to the start")
  expect are_at(tab, 0, 0) and heading(tab)[1] == "0 of 4 leaps · try 2"
  expect tab.name_of(css(".refused")) == hand(4)
  offer(tab, [3])
  expect are_at(tab, 3, 2)
}

test "a retry during the last leap clears the cloth and the counts, but keeps the result" {
  set_time_limit(120s)
  tab = open_game()
  offer(tab, [4, 3])
  tab.press("r")
  expect tab.name_of(css(".refused")) == hand(4)
  offer(tab, [3, 1, 4])
  tab.click(hand(2))
  wait(300ms)
  expect are_at(tab, 8, 7)
  tab.press("r")
  expect are_at(tab, 0, 0) and heading(tab) == ["A Hand Under Cloth", "0 of 4 leaps · try 1"]
  expect tab.count(css(".refused")) == 0
  tab.click("Choose a crossing")
  expect tab.texts(css(".crossings li"))[1] == "A Hand Under Cloth crossed in 2 tries"
  tab.click("Close")

  offer(tab, [3, 1, 4, 2])
  expect tab.is_visible("Both at the gate: 10 fingers each, 0 refusals, 1 try.")
}

test "the gate gives a reckoning, and leads to the next crossing" {
  set_time_limit(120s)
  tab = open_game()
  offer(tab, [4, 1, 3, 1, 4, 2])
  expect tab.is_visible("Both at the gate: 10 fingers each, 2 refusals, 1 try.")
  tab.click("Next crossing")
  expect heading(tab) == ["The Greedy Wall", "0 of 4 leaps · try 1"] and are_at(tab, 0, 0)

  offer(tab, [3, 4, 3])
  expect says(tab, "they squeeze back")
  wait(1500ms)
  expect says(tab, "You need the long jump, and they ask for it too.")
  tab.double_click("Try again")
  expect says(tab, "Back at the start.") and are_at(tab, 0, 0)

  offer(tab, [2, 1, 3, 4])
  expect tab.is_visible("Both at the gate: 10 fingers each, 1 refusal, 2 tries.")
  tab.click("Back to the start")
  expect heading(tab) == ["The Greedy Wall", "0 of 4 leaps · try 1"]
}

test "a counteroffer's crosses strand you without another offer" {
  set_time_limit(120s)
  tab = open_game()
  choose(tab, "Tea Sellers' Row")
  offer(tab, [3, 4, 3])
  expect tab.has_text(css("footer [role=status]"), "You feel 3 pulses.")
  expect not tab.is_visible("Try again")
  wait(1s)
  expect are_at(tab, 7, 3) and tab.is_visible("Try again")
}

test "a leap into your own gap is a fall, and isn't recorded as a crossing" {
  tab = open_game()
  choose(tab, "Tea Sellers' Row")
  offer(tab, [2])
  expect says(tab, "you woke a camel") and are_at(tab, 2, 3)
  tab.press("enter")
  expect are_at(tab, 0, 0) and heading(tab)[1] == "0 of 6 leaps · try 2"
  tab.click("Choose a crossing")
  expect tab.texts(css(".crossings li"))[3] == "Tea Sellers' Row under way"
}

test "reaching the gate alone strands you, and gives no result" {
  set_time_limit(120s)
  tab = open_game(size: :small)
  choose(tab, "Fodder Lane")
  offer(tab, [3, 3, 3, 1, 4, 4, 2])
  expect are_at(tab, 20, 15) and says(tab, "You took too much, and reached the gate without them.")
  expect tab.is_visible("Try again") and noted(tab) == ["Fodder Lane under way"]
}

test "a night crossing and a walk each have their own parting words" {
  set_time_limit(120s)
  tab = set_out(seed: 5)
  offer(tab, [3, 4, 2, 1])
  expect says(tab, "An unseen hand tips the gate's lamp toward your lantern. 1 gate counted.")
  choose(tab, "Night Crossing 1")
  offer(tab, [1, 3, 4, 2, 4, 3, 2, 1])
  expect says(tab, "You would know that hand anywhere by now.")
}

test "an offer from the title begins the game, and the instructions open and close" {
  tab = open_tab("/")
  expect tab.texts(css("h1")) == ["Five Fingers Between Us"]
  tab.press("3")
  expect tab.texts(css("h1")) == ["A Hand Under Cloth"] and says(tab, "They clasp your hand.")
  tab.click("How to play")
  expect tab.has_text(role(:dialog), "Reach the gate together")
  expect tab.has_text(role(:dialog), "a red cross also goes on each other gap")
  tab.click("Close")
  expect tab.count(role(:dialog)) == 0
}

test "the page survives someone who clicks at random" {
  set_time_limit(180s)
  open_game().run_random_steps(40)
}

test "each hand has as many ochre fingers as it takes, and the rest are indigo" {
  tab = open_game()
  expect [1, 2, 3, 4].map(share => tab.count(css("#take-{share} .yours"))) == [1, 2, 3, 4]
  expect [1, 2, 3, 4].map(share => tab.count(css("#take-{share} .theirs"))) == [4, 3, 2, 1]
}

test "a screen reader is told of a second refusal that has the same pulses as the first" {
  tab = open_game()
  offer(tab, [4])
  first = tab.texts(css("footer [role=status]"))
  offer(tab, [1])
  expect tab.texts(css("footer [role=status]")) != first
}

// A screen reader only reads the status when it changes. Three of these offers are refused with the
// same pulses, and then three are agreed.
test "every answer changes the status, even if it's the same as the last" {
  set_time_limit(120s)
  tab = open_game()
  choose(tab, "Fodder Lane")
  for share in [4, 4, 2, 3, 3, 3] {
    before = tab.texts(css("footer [role=status]"))
    tab.press("{share}")
    expect tab.texts(css("footer [role=status]")) != before
    wait(800ms)
  }

  expect are_at(tab, 9, 6)
}
