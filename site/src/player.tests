// Plays the page as a person does, going only by what it shows.
import test_tabs { BrowserTab, css, open_tab, wait }

// Sound would move a test to Chromium, which is far slower, so it starts off.
pub fn open_game(address: Str = "/", browser: Str = "tab") -> BrowserTab {
  tab = open_tab(address, browser: browser)
  tab.store(:local, "choices", `{"has_sound": false}`)
  tab.set_frame_rate(10)
  tab
}

pub fn passing(tab: BrowserTab) -> Text? { tab.texts(css(".passing")).first() }

pub fn absorbed(tab: BrowserTab) -> List<Text> { tab.texts(css(".words .word")) }

// The points of each meal that has been wrung, and then the day's.
pub fn scores(tab: BrowserTab) -> List<Text> { tab.texts(css(".scoreboard b")) }

pub fn pinned(tab: BrowserTab) -> List<Text> { tab.texts(css(".note blockquote")) }

pub fn is_wrung(tab: BrowserTab) -> Bool { tab.count(css(".verdict")) > 0 }

pub fn is_asking(tab: BrowserTab) -> Bool { tab.is_visible("Give up on today?") }

pub const ran_out = "The talk ran out before the sponge had a sentence."

// Waits for another word to reach the sponge.
pub fn next_word(tab: BrowserTab) -> Text {
  while passing(tab) is not none { wait(100ms) }
  loop {
    wait(100ms)
    if passing(tab) is some(word) { return word }
  }
}

pub fn tap_next_word(tab: BrowserTab) {
  _ = next_word(tab)
  tab.press("space")
}

// Holds Space until the sponge has one more word.
pub fn hold_for_a_word(tab: BrowserTab) {
  count = absorbed(tab).size
  tab.key_down("space")
  while absorbed(tab).size == count { wait(200ms) }
  tab.key_up("space")
}

// Taps Space on each of these words as it comes by.
pub fn splice(tab: BrowserTab, text: Str) {
  for word in text.words() {
    while passing(tab) != word { wait(300ms) }
    tab.press("space")
  }
}

// Holds Space until the sponge has wrung itself out.
pub fn soak_anything(tab: BrowserTab) {
  tab.key_down("space")
  while not is_wrung(tab) { wait(1s) }
  tab.key_up("space")
  wait(2s)
}

// Taps each starred word until the sponge has wrung itself out.
pub fn follow_the_stars(tab: BrowserTab) {
  while not is_wrung(tab) {
    if tab.count(css(".passing + .star")) > 0 { tab.press("space") }
    wait(400ms)
  }

  wait(2s)
}
