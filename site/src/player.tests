// Plays the page as a person does, going only by what it shows, but for the last few helpers.
import json
import test_tabs { BrowserTab, css, open_tab, wait }
import ./day { Day, Diary }
import ./helpers { said_by }

// Sound would move a test to Chromium, which is far slower, so it starts off.
pub fn open_game(address: Str = "/", browser: Str = "tab") -> BrowserTab {
  tab = open_tab(address, browser: browser)
  tab.store(:local, "choices", `{"has_sound": false}`)
  tab.set_frame_rate(10)
  tab
}

pub fn passing(tab: BrowserTab) -> Text? { tab.texts(css(".passing")).first() }

pub fn absorbed(tab: BrowserTab) -> List<Text> { tab.texts(css(".words .word")) }

// Waits for another word to reach the sponge.
pub fn next_word(tab: BrowserTab) -> Text {
  while passing(tab) is not none { wait(100ms) }
  loop {
    wait(100ms)
    if passing(tab) is some(word) { return word }
  }
}

// Taps Space on each of these words as it comes by.
pub fn splice(tab: BrowserTab, text: Str) {
  for word in text.words() {
    while passing(tab) != word { wait(300ms) }
    tab.press("space")
  }
}

// Holds Space until the sponge has wrung itself out.
pub fn soak_anything(tab: BrowserTab) {
  tab.key_down("space")
  while tab.count(css(".verdict")) == 0 { wait(1s) }
  tab.key_up("space")
  wait(2s)
}

// Taps each starred word until the sponge has wrung itself out.
pub fn follow_the_stars(tab: BrowserTab) {
  while tab.count(css(".verdict")) == 0 {
    if tab.count(css(".passing + .star")) > 0 { tab.press("space") }
    wait(400ms)
  }

  wait(2s)
}

pub fn saved_diary(tab: BrowserTab) -> Diary {
  json.try_decode<Diary>(tab.stored(:local, "day") else "") else panic("a day has been saved")
}

pub fn load_diary(tab: BrowserTab, diary: Diary) {
  tab.store(:local, "day", json.encode(diary))
  tab.reload()
}

// Fills an ordinary day's sponge with these words, all from one person. The last is soaked from the
// talk, and the rest are put there by way of the saved day.
pub fn fill_with(tab: BrowserTab, text: Str) {
  (opening, some(last)) = text.cut_last(' ') else panic("there are several words")
  var diary = Diary { ..saved_diary(tab), soaked: said_by(:gran, opening) }
  var day = Day.resumed(diary) else panic("it's a day")
  while day.round.air.passing()?.word.text != last { day.advance(50, false) }
  diary.soaked = said_by(day.round.air.passing()?.word.speaker else panic("it's passing"), opening)
  load_diary(tab, diary)
  tab.click("Resume")
  splice(tab, last)
  wait(2s)
}
