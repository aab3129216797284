// Steps and questions that the page's tests share.
import test_tabs { BrowserTab, css, open_blank_tab, wait }
import ./paint/camera { Frame }
import ./rules/crossing { Crossing, Share }
import ./rules/drawn { Leg }

// Every frame of a test is really painted, so a long one is much quicker in a small window. A test
// that reads the picture needs the wide one, which is 1280 by 800.
pub type WindowSize = wide | small

// Begins the game, in a browser that has saved each of these texts under its key.
pub fn open_game(saves: [(Text, Text)] = [], size: WindowSize = :wide) -> BrowserTab {
  tab = open_blank_tab()
  for (key, text) in saves { tab.store(:local, key, text) }
  if size == :small { tab.resize(400, 400) }
  tab.visit("/")
  tab.set_frame_rate(4)
  tab.click("Take their hand")
  tab
}

// Opens a walk at its start. The usual one's first crossing is made by taking 2, 4, 3 and 1:
//   step    0 1 2 3 4 5 6 7 8 9 10
//   yours   # . # . # . # # . # #
//   theirs  # . # # # # # . . . #
pub fn set_out(saves: [(Text, Text)] = [], seed: Int = 3, size: WindowSize = :small) -> BrowserTab {
  tab = open_game(saves + [("five-fingers-walk", "\{\"seed\":{seed},\"moves\":[]}")], size)
  choose(tab, "The Lantern Walk")
  tab
}

pub fn crossing_key(number: Int) -> Text { "five-fingers-under-way/{number}" }

pub fn reload(tab: BrowserTab) {
  tab.reload()
  tab.click("Take their hand")
}

pub fn choose(tab: BrowserTab, name: Str) {
  tab.click("Choose a crossing")
  tab.click(css(".crossings button", showing: name))
}

pub fn hand(share: Int) -> Text { "Take {share}, give {5 - share}" }

// Clicks each of these hands, and leaves time for a leap to land.
pub fn offer(tab: BrowserTab, shares: [Share]) {
  for share in shares {
    tab.click(hand(share))
    wait(800ms)
  }
}

pub fn walk_crossing(tab: BrowserTab, leg: Leg) -> Crossing {
  saved = tab.stored(:local, "five-fingers-walk") else panic("no walk is saved")
  seed = saved.cut(',').0.strip_prefix(`{"seed":`)?.to_int() else panic("the walk has no seed")
  drawn.crossing_from(seed, leg)
}

pub fn cross(tab: BrowserTab, leg: Leg) { offer(tab, walk_crossing(tab, leg).route) }

// Repeats an offer that's refused at the start of this crossing of the walk.
pub fn be_refused(tab: BrowserTab, leg: Leg, times: Int = 1) {
  laid = walk_crossing(tab, leg)
  share =
    crossing.shares.last_where(it => not laid.theirs.has(5 - it)) else panic("nothing is refused")
  for _ in 0..times { tab.press("{share}") }
}

pub fn are_at(tab: BrowserTab, you: Int, them: Int) -> Bool {
  tab.name_of(css("canvas")).starts_with("You are at step {you}, they are at step {them},")
}

pub fn says(tab: BrowserTab, words: Str) -> Bool { tab.has_text(css(".told"), words) }

pub fn heading(tab: BrowserTab) -> List<Text> { tab.texts(css("main > header hgroup > *")) }

pub fn gauge(tab: BrowserTab) -> Text { tab.texts(css(".gauge b")).join(", ") }

// The rows of the list that say more than a crossing's name.
pub fn noted(tab: BrowserTab) -> List<Text> {
  tab.click("Choose a crossing")
  rows = tab.texts(css(".crossings li:has(small)"))
  tab.click("Close")
  rows
}

// All the words and buttons are in view and apart, and the footer's cover neither your path nor the
// shawl. The sizes are at each point at which the layout changes.
pub fn expect_to_fit(tab: BrowserTab) {
  for width in [320, 380, 439, 440, 719, 720] {
    for height in [320, 519, 520] {
      tab.resize(width, height)
      wait(300ms)
      window = Frame { width: F64(width), height: F64(height) }
      expect not tab.overflows_horizontally(css("h1"))
      boxes = tab.bounding_boxes(css("button, h1, p, .gauge b"))
      for index, box in boxes {
        expect box.x >= 0.0 and box.x + box.width <= window.width
        expect box.y >= 0.0 and box.y + box.height <= window.height
        expect not boxes[..index].any(other => other.overlaps(box))
      }

      for box in tab.bounding_boxes(css("footer button, footer p, .gauge b")) {
        expect box.y >= window.ground()
      }
    }
  }
}
