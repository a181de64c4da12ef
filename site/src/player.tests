// Plays the page as a person does, going only by what it shows.
import test_tabs { BrowserTab, css, open_tab, wait }

pub fn open_game() -> BrowserTab {
  tab = open_tab("/")
  tab.set_frame_rate(10)
  tab
}

pub fn passing(tab: BrowserTab) -> Text? { tab.texts(css(".passing")).first() }

pub fn absorbed(tab: BrowserTab) -> List<Text> { tab.texts(css(".words .word")) }

// Waits for another word to reach the sponge.
pub fn next_word(tab: BrowserTab) -> Text {
  while passing(tab) is not none { wait(100ms) }
  loop {
    wait(100ms)
    if passing(tab) is some(word) { return word }
  }
}
