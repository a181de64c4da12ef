// Sets a page test's scene by way of the saved day, where playing up to it would take too long.
import json
import test_tabs { BrowserTab, wait }
import ./day { Meal }
import ./diary { Diary }
import ./family { Word }
import ./helpers { said_by }
import ./player { splice }

pub fn saved_diary(tab: BrowserTab) -> Diary {
  json.try_decode<Diary>(tab.stored(:local, "day") else "") else panic("a day has been saved")
}

pub fn load_diary(tab: BrowserTab, diary: Diary) {
  tab.store(:local, "day", json.encode(diary))
  tab.reload()
}

// Menu 42, as this meal begins.
pub fn start_of(meal: Meal) -> Diary {
  Diary { seed: 42, menu: 42, meal, wrung: List.filled(Int(meal), []), soaked: [] }
}

// The same menu's day, with these words in the sponge and one word of talk to come.
pub fn near_the_end(diary: Diary, soaked: [Word]) -> Diary {
  talk =
    Diary { ..diary, soaked, heard: 0 }.checked_day()?.round.air.bubbles else panic("it's a day")
  Diary { ..diary, soaked, heard: talk.size - 1 }
}

// Lets the last word of a menu's talk go by, with these words in the sponge.
pub fn run_out(tab: BrowserTab, diary: Diary, soaked: [Word]) {
  load_diary(tab, near_the_end(diary, soaked))
  tab.click("Resume")
  wait(6s)
}

// Fills an ordinary day's sponge with these words, all from one person. The last is soaked from the
// talk, and the rest are put there by way of the saved day.
pub fn fill_with(tab: BrowserTab, text: Str) {
  (opening, some(last)) = text.cut_last(' ') else panic("there are several words")
  var diary = Diary { ..saved_diary(tab), soaked: said_by(:gran, opening) }
  var day = diary.checked_day() else panic("it's a day")
  while day.round.air.passing()?.word.text != last { day.advance(50, false) }
  diary.soaked = said_by(day.round.air.passing()?.word.speaker else panic("it's passing"), opening)
  load_diary(tab, diary)
  tab.click("Resume")
  splice(tab, last)
  wait(2s)
}

// Menu 42, once these words have been wrung at this meal.
pub fn verdict_on(meal: Meal, words: [Word]) -> Diary {
  Diary { ..start_of(meal), wrung: start_of(meal).wrung + [words] }
}
