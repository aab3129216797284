import test_tabs { BrowserTab, css, open_tab, wait }

pub fn open_game() -> BrowserTab {
  tab = open_tab("/")
  tab.set_frame_rate(4)
  tab.click("Take their hand")
  tab
}

pub fn hand(share: Int) -> Text { "Take {share}, give {5 - share}" }

// Makes each offer, and leaves time for a leap to land.
pub fn offer(tab: BrowserTab, shares: [Int]) {
  for share in shares {
    tab.click(hand(share))
    wait(800ms)
  }
}

pub fn are_at(tab: BrowserTab, you: Int, them: Int) -> Bool {
  tab.name_of(css("canvas")).starts_with("You are at step {you}, they are at step {them},")
}

pub fn says(tab: BrowserTab, words: Str) -> Bool { tab.has_text(css(".told"), words) }

pub fn heading(tab: BrowserTab) -> List<Text> { tab.texts(css("main > header hgroup > *")) }

pub fn choose(tab: BrowserTab, name: Str) {
  tab.click("Choose a crossing")
  tab.click(css(".crossings button", showing: name))
}
