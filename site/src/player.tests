// Opens the page, and plays it as a person does, going only by what it shows.
//
// A test's random numbers are the same on every run, so an ordinary day always has the same talk,
// and most page tests rely on it. Breakfast, whose topic is the vicar, begins:
//   Pip: why does the moon smell like custard
//   Dad: those slugs betrayed the lawnmower that sulks
//   Mum: frankly my lasagne hears that you sneezed
//   Gran: I forgot that the vicar ducked politely
// Menu 42's breakfast, whose topic is the kettle, begins:
//   Pip: why does the sock smell like glitter
import json
import test_tabs { BrowserTab, css, open_blank_tab, open_tab, role, wait }
import ./diary { Diary }

pub data Extent { width: Int, height: Int }

// With a `window`, the test runs in Chromium, and this waits for the page to scroll into place.
pub fn open_game(
  address: Str = "/",
  browser: Str = "tab",
  window: Extent? = none,
  has_touch: Bool = false,
  diary: Diary? = none,
  has_hints: Bool = true,
) -> BrowserTab {
  // A tab that starts blank draws other random numbers, so it wouldn't hear the talk above.
  starts_blank = window is not none or has_touch or diary is not none or not has_hints
  tab = if starts_blank {
    open_blank_tab(browser: browser)
  } else {
    open_tab(address, browser: browser)
  }

  tab.set_frame_rate(10)
  choose(tab, "gentle", has_hints)
  if diary is some(saved) { tab.store(:local, "day", json.encode(saved)) }
  if has_touch { tab.add_touch_screen() }
  if window is some(size) {
    tab.resize(size.width, size.height)

    // Animations would move what's being measured, but a finger has to cope with them.
    tab.set_reduced_motion(not has_touch)
  }

  if starts_blank { tab.visit(address) }
  if window is not none { wait(200ms) }
  tab
}

// This is as if from another tab, since a click on the settings might scroll the page. Sound is
// off, since it would move the test to Chromium, which is far slower.
pub fn choose(tab: BrowserTab, pace: Str, has_hints: Bool) {
  tab.store(
    :local,
    "choices",
    "\{\"has_sound\":false,\"pace\":\"{pace}\",\"has_hints\":{has_hints}}",
  )
}

pub fn passing(tab: BrowserTab) -> Text? { tab.texts(css(".passing")).first() }

pub fn absorbed(tab: BrowserTab) -> List<Text> { tab.texts(css(".words .word")) }

// The points of each meal that has been wrung, and then the day's.
pub fn scores(tab: BrowserTab) -> List<Text> { tab.texts(css(".scoreboard b")) }

// The verdict's sum, as one line.
pub fn sum(tab: BrowserTab) -> Text { tab.texts(css(".sum span:not(.term), .term > *")).join(" ") }

// What the verdict shows of its points, an earlier helping, and the seconds that are left.
pub fn standing(tab: BrowserTab) -> List<Text> {
  tab.texts(css(".term:last-child b, .earlier, .seconds small"))
}

pub fn pinned(tab: BrowserTab) -> List<Text> { tab.texts(css(".note blockquote")) }

// All that the page shows of the day, but for the talk.
pub fn progress(tab: BrowserTab) -> List<Text> {
  tab.texts(css("[aria-current=step] span, .scoreboard b, mark, .who, .words .word, .balloon"))
}

pub fn is_a_fresh_day(tab: BrowserTab) -> Bool {
  tab.texts(css("[aria-current=step] span, .scoreboard b")) == ["Breakfast", "0"]
    and tab.count(css(".blank")) == 5
    and tab.is_visible("Pause")
}

pub fn is_wrung(tab: BrowserTab) -> Bool { tab.count(css(".verdict")) > 0 }

pub fn is_asking(tab: BrowserTab) -> Bool { tab.is_visible("Give up on today?") }

pub fn offers_bonus(tab: BrowserTab) -> Bool { tab.is_visible("No hints: a sentence earns +50.") }

pub const ran_out = "The talk ran out before the sponge had a sentence."

pub fn switch_hints(tab: BrowserTab) { tab.click(role(:button, "Hints")) }

// Waits for another word to reach the sponge.
pub fn next_word(tab: BrowserTab) -> Text {
  while passing(tab) is not none { wait(100ms) }
  loop {
    wait(100ms)
    if passing(tab) is some(word) { return word }
  }
}

pub fn tap_next_word(tab: BrowserTab) {
  _ = next_word(tab)
  tab.press("space")
}

// Holds Space until the sponge has one more word.
pub fn hold_for_a_word(tab: BrowserTab) {
  count = absorbed(tab).size
  tab.key_down("space")
  while absorbed(tab).size == count { wait(200ms) }
  tab.key_up("space")
}

// Taps Space on each of these words as it comes by.
pub fn splice(tab: BrowserTab, text: Str) {
  for word in text.words() {
    while passing(tab) != word { wait(300ms) }
    tab.press("space")
  }
}

// Holds Space until the sponge has wrung itself out.
pub fn soak_anything(tab: BrowserTab) {
  tab.key_down("space")
  while not is_wrung(tab) { wait(1s) }
  tab.key_up("space")
  wait(2s)
}

// Taps each starred word until the sponge has wrung itself out.
pub fn follow_the_stars(tab: BrowserTab) {
  while not is_wrung(tab) {
    if tab.count(css(".passing + .star")) > 0 { tab.press("space") }
    wait(400ms)
  }

  wait(2s)
}
