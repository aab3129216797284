import test_tabs { BrowserTab, css, open_blank_tab, open_tab, wait }
import ./rules/crossing { Crossing, Share }
import ./rules/drawn { Leg }

pub fn open_game() -> BrowserTab {
  tab = open_tab("/")
  tab.set_frame_rate(4)
  tab.click("Take their hand")
  tab
}

// Opens the game in a browser that has saved each of these texts under its key.
pub fn open_saved(saves: [(Text, Text)]) -> BrowserTab {
  tab = open_blank_tab()
  for (key, text) in saves { tab.store(:local, key, text) }
  tab.visit("/")
  tab.set_frame_rate(4)
  tab.click("Take their hand")
  tab
}

pub fn reload(tab: BrowserTab) {
  tab.reload()
  tab.click("Take their hand")
}

pub fn hand(share: Int) -> Text { "Take {share}, give {5 - share}" }

// Makes each offer, and leaves time for a leap to land.
pub fn offer(tab: BrowserTab, shares: [Int]) {
  for share in shares {
    tab.click(hand(share))
    wait(800ms)
  }
}

pub fn are_at(tab: BrowserTab, you: Int, them: Int) -> Bool {
  tab.name_of(css("canvas")).starts_with("You are at step {you}, they are at step {them},")
}

pub fn says(tab: BrowserTab, words: Str) -> Bool { tab.has_text(css(".told"), words) }

pub fn heading(tab: BrowserTab) -> List<Text> { tab.texts(css("main > header hgroup > *")) }

pub fn choose(tab: BrowserTab, name: Str) {
  tab.click("Choose a crossing")
  tab.click(css(".crossings button", showing: name))
}

// The rows of the list that say more than a crossing's name.
pub fn noted(tab: BrowserTab) -> List<Text> {
  tab.click("Choose a crossing")
  rows = tab.texts(css(".crossings li:has(small)"))
  tab.click("Close")
  rows
}

pub fn press_each(tab: BrowserTab, shares: [Share]) {
  for share in shares {
    tab.press("{share}")
    wait(800ms)
  }
}

pub fn gauge(tab: BrowserTab) -> Text { tab.texts(css(".gauge b")).join(", ") }

// The sizes are on both sides of each point at which the layout changes.
pub fn expect_to_fit(tab: BrowserTab) {
  for width in [320, 439, 440, 719, 720] {
    for height in [320, 519, 520] {
      tab.resize(width, height)
      wait(300ms)
      boxes = tab.bounding_boxes(css("button, h1, p"))
      for index, box in boxes {
        expect box.x >= 0.0 and box.x + box.width <= F64(width)
        expect box.y >= 0.0 and box.y + box.height <= F64(height)
        expect not boxes[..index].any(other => other.overlaps(box))
      }
    }
  }
}

// Opens a walk whose first crossing is made by taking 2, 4, 3 and 1:
//   step    0 1 2 3 4 5 6 7 8 9 10
//   yours   # . # . # . # # . # #
//   theirs  # . # # # # # . . . #
pub fn set_out(saves: [(Text, Text)] = []) -> BrowserTab {
  tab = open_saved(saves + [("five-fingers-walk", `{"seed":3,"moves":[]}`)])
  tab.resize(400, 400)
  choose(tab, "The Lantern Walk")
  tab
}

pub fn walk_crossing(tab: BrowserTab, leg: Leg) -> Crossing {
  saved = tab.stored(:local, "five-fingers-walk") else panic("no walk is kept")
  seed = saved.cut(',').0.strip_prefix(`{"seed":`)?.to_int() else panic("the walk has no seed")
  drawn.crossing_from(seed, leg)
}

pub fn cross(tab: BrowserTab, leg: Leg) { press_each(tab, walk_crossing(tab, leg).route) }

// Repeats an offer that's refused at the start of this crossing of the walk.
pub fn be_refused(tab: BrowserTab, leg: Leg, times: Int = 1) {
  laid = walk_crossing(tab, leg)
  share =
    crossing.shares.last_where(it => not laid.theirs.has(5 - it)) else panic("nothing is refused")
  for _ in 0..times { tab.press("{share}") }
}
