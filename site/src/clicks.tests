// Which clicks and taps make an offer. test/clicks.py has those that a page test can't make.
import test_tabs { BrowserTab, css, wait }
import ./helpers { are_at, heading, offer, open_game, says }

with test_tabs

type Device = mouse | finger

fn press_picture(tab: BrowserTab, device: Device, x: F64, y: F64) {
  match device {
    :mouse => {
      tab.point_at(css("canvas"), x, y)
      tab.pointer_down()
      tab.pointer_up()
    }
    :finger => {
      tab.finger_down(css("canvas"), x, y)
      tab.finger_up()
    }
  }
}

fn press_twice(tab: BrowserTab, device: Device, button: Str) {
  box = tab.bounding_box(button)
  match device {
    :mouse => {
      tab.point_at(button, 80.0, 15.0)
      tab.double_click(button)
    }
    :finger => {
      tab.finger_down(button, 80.0, 15.0)
      tab.finger_up()
      press_picture(tab, :finger, box.x + 80.0, box.y + 15.0)
    }
  }
}

test "a click on one of your numbered steps offers that leap, and one in the sky doesn't" {
  tab = open_game()
  for (y, you, them) in [(150.0, 0, 0), (457.0, 3, 2)] {
    tab.point_at(css("canvas"), 450.0, y)
    tab.pointer_down()
    tab.pointer_up()
    wait(800ms)
    expect are_at(tab, you, them)
  }
}

test "a touch that's interrupted offers nothing" {
  tab = open_game()
  tab.finger_down(css("canvas"), 476.0, 457.0)
  tab.cancel_touch()
  expect says(tab, "How many")
}

test "a double click on a numbered step is one offer" {
  tab = open_game()
  tab.point_at(css("canvas"), 558.0, 457.0)
  tab.double_click(css("canvas"))
  offer(tab, [3, 1, 4, 2])
  expect tab.is_visible("Both at the gate: 10 fingers each, 1 refusal, 1 try.")
}

test "a quick double tap on a numbered step is one offer, and two slow taps are two" {
  (gap, refusals) = each((100ms, 1), (1s, 2))
  tab = open_game()
  press_picture(tab, :finger, 558.0, 457.0)
  wait(gap)
  press_picture(tab, :finger, 558.0, 457.0)
  expect tab.has_text(css("footer [role=status]"), "Refusal {refusals}.")
}

// Each window is of a size that puts the button over one of your numbered steps.
test "a double press on any button that uncovers the path offers nothing, and a later press does" {
  set_time_limit(120s)
  (tool, button, width, height) = each(
    ("Choose a crossing", "The Last Lamp", 390, 800),
    ("Choose a crossing", "Close", 390, 1000),
    ("How to play", "Close", 1280, 1200),
  )
  device = each(Device.mouse, Device.finger)
  tab = open_game()
  tab.resize(width, height)
  tab.click(tool)
  wait(800ms)
  box = tab.bounding_box(button)
  press_twice(tab, device, button)
  wait(800ms)
  expect says(tab, "How many")

  press_picture(tab, device, box.x + 80.0, box.y + 15.0)
  expect not says(tab, "How many")
}

test "a double click on a crossing opens it, and makes no leap on the path behind the list" {
  tab = open_game()
  tab.click("Choose a crossing")
  row = css(".crossings button", showing: "The Brokers' Shade")
  tab.point_at(row, 60.0, 15.0)
  tab.double_click(row)
  wait(800ms)
  expect heading(tab) == ["The Brokers' Shade", "0 of 8 leaps · try 1"]
}
