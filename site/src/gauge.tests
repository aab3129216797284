import test_tabs { BrowserTab, css, role, wait }
import ./helpers { choose, gauge, heading, noted, open_game, says }
import ./paint/camera { Frame }
import ./rules/market

with test_tabs

test "the walk heads the list, is explained, and has the only lantern" {
  set_time_limit(120s)
  tab = open_game()
  tab.click("How to play")
  expect tab.has_text(role(:dialog), "You set out with 15 drops of oil.")
  tab.click("Close")
  tab.click("Choose a crossing")
  expect tab.texts(css(".crossings li"))[..2] == ["The Lantern Walk", "A Hand Under Cloth"]
  tab.click("The Lantern Walk")
  expect heading(tab) == ["The Lantern Walk", "0 of 4 leaps · try 1"] and noted(tab) == []
  expect gauge(tab) == "Crossing 1, 15 drops" and says(tab, "A refusal burns a drop")
  expect tab.has_text(css("footer [role=status]"), "Crossing 1 of the walk, with 15 drops of oil.")
  choose(tab, "Night Crossing 1")
  expect gauge(tab) == ""
}

test "The Last Lamp's gate offers the walk, beside the next crossing" {
  set_time_limit(120s)
  tab = open_game(size: :small)
  choose(tab, "The Last Lamp")
  helpers.offer(tab, market.crossing_at(8).route)
  expect tab.is_focused("Next crossing")
  helpers.expect_to_fit(tab)
  tab.click("The Lantern Walk")
  expect gauge(tab) == "Crossing 1, 15 drops"
}

test "the gauge, the words and the buttons fit with 15 drops, with 1 and with none" {
  set_time_limit(300s)
  tab = helpers.set_out()
  for (refusals, drops) in [(0, "15 drops"), (14, "1 drop"), (1, "0 drops")] {
    helpers.be_refused(tab, 1, times: refusals)
    expect gauge(tab) == "Crossing 1, {drops}"
    helpers.expect_to_fit(tab)
  }

  helpers.offer(tab, [1])
  expect says(tab, "you woke a camel") and tab.is_visible("New walk")
  helpers.expect_to_fit(tab)

  // The title has no gauge, and keeps its own layout.
  tab.reload()
  expect gauge(tab) == "" and tab.count(css(".walking")) == 0
  tab.press("r")
  helpers.cross(tab, 1)
  expect says(tab, "the walk ends")
  helpers.expect_to_fit(tab)
}

test "on an upright phone with the lantern out, a refusal's words have room above and below" {
  set_time_limit(120s)
  tab = helpers.set_out()
  helpers.be_refused(tab, 1, times: 15)
  tab.resize(390, 844)
  wait(300ms)
  (button, hands) = (tab.bounding_box("New walk"), tab.bounding_box(css(".offers")))
  told = tab.bounding_box(css(".told"))
  expect says(tab, "they squeeze back")
  expect told.y - (button.y + button.height) >= 8.0 and hands.y - (told.y + told.height) >= 8.0
  expect button.y >= Frame { width: 390.0, height: 844.0 }.ground()
}
