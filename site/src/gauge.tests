import test_tabs { css, role, wait }
import ./helpers { choose, gauge, heading, noted, open_game, says }
import ./rules/market

with test_tabs

test "the walk heads the list, is explained, and has the only lantern" {
  set_time_limit(120s)
  tab = open_game()
  tab.click("How to play")
  expect tab.has_text(role(:dialog), "You set out with 15 drops of oil.")
  tab.click("Close")
  tab.click("Choose a crossing")
  expect tab.texts(css(".crossings li"))[..2] == ["The Lantern Walk", "A Hand Under Cloth"]
  tab.click("The Lantern Walk")
  expect heading(tab) == ["The Lantern Walk", "0 of 4 leaps · try 1"] and noted(tab) == []
  expect gauge(tab) == "Crossing 1, 15 drops" and says(tab, "A refusal burns a drop")
  expect tab.has_text(css("footer [role=status]"), "Crossing 1 of the walk, with 15 drops of oil.")
  choose(tab, "Night Crossing 1")
  expect gauge(tab) == ""
}

test "The Last Lamp's gate offers the walk, beside the next crossing" {
  set_time_limit(120s)
  tab = open_game()
  tab.resize(400, 400)
  choose(tab, "The Last Lamp")
  helpers.press_each(tab, market.crossing_at(8).route)
  expect tab.is_focused("Next crossing")
  helpers.expect_to_fit(tab)
  tab.click("The Lantern Walk")
  expect gauge(tab) == "Crossing 1, 15 drops"
}
