// Playing a set menu on the page.
import clock { FakeClock }
import test_tabs { BrowserTab, css, open_blank_tab, wait }
import time
import ./day { Day, Diary, Meal }
import ./helpers { said_by }
import ./player { absorbed, load_diary, open_game, splice }

with test_tabs

fn menu_shown(tab: BrowserTab) -> Text? { tab.texts(css(".menu-bar strong")).first() }

fn pinned(tab: BrowserTab) -> List<Text> { tab.texts(css(".note blockquote")) }

fn late_on_the_eighth() -> Int {
  time.parse("2027-01-08T23:30:00Z")?.ms() else panic("it's a time")
}

test "Today's menu goes by the player's own date, and midnight doesn't change a day in play"
    with Clock = FakeClock { ms: late_on_the_eighth() } {
  (zone, number, half_an_hour_on) =
    each(("Europe/London", 20270108, 20270109), ("Asia/Tokyo", 20270109, 20270109))
  tab = open_blank_tab()
  tab.set_time_zone(zone)
  tab.visit("/")
  expect menu_shown(tab) is none and tab.is_visible("An ordinary day")
  tab.click("Today's menu")
  expect menu_shown(tab) == "Menu {number}" and tab.is_visible("10 remarks to come")
  expect tab.is_focused("Hold to soak")

  tab.press("p")
  wait(31m)
  expect menu_shown(tab) == "Menu {number}"
  tab.reload()
  expect menu_shown(tab) == "Menu {number}"
  tab.click("Today's menu")
  expect menu_shown(tab) == "Menu {half_an_hour_on}"
}

test "Today's menu asks first if the day is under way" {
  tab = open_game()
  splice(tab, "why")
  tab.click("Today's menu")
  tab.click("Keep playing")
  expect menu_shown(tab) is none and absorbed(tab) == ["why"]
  tab.click("Today's menu")
  tab.click("Start menu 20270301")
  expect menu_shown(tab) == "Menu 20270301" and absorbed(tab).is_empty()
}

// Puts these words in the sponge, and lets the last word of menu 42's talk go by.
fn run_out_with(tab: BrowserTab, meal: Meal, text: Str) {
  var diary = Diary { seed: 42, menu: 42, meal, wrung: List.filled(Int(meal), []), soaked: [] }
  talk = Day.resumed(diary)?.round.air.bubbles else panic("it's a day")
  diary.soaked = said_by(:mum, text)
  diary.heard = talk.size - 1
  load_diary(tab, diary)
  tab.click("Resume")
  wait(6s)
}

test "when the talk runs out, a short sentence is scored and pinned" {
  (text, written, points) = each(
    ("the goose sneezed", "The goose sneezed.", "30"),
    ("Gran knows who sneezed", "Gran knows who sneezed.", "70"),
  )
  tab = open_game()
  run_out_with(tab, :lunch, text)
  for _ in 0..2 {
    expect absorbed(tab).join(" ") == text and tab.count(css(".marked, .blank")) == 0
    expect tab.texts(css(".scoreboard b")) == ["0", points, points] and pinned(tab) == [written]
    expect tab.texts(css(".term:last-child b")) == [points]
      and tab.is_visible("Pinned to the fridge")
    tab.reload()
  }
}

const ran_out = "The talk ran out before the sponge had a sentence."

test "when the talk runs out, a muddle is marked at a word or at the first empty place" {
  (meal, text, place, reason) = each(
    (Meal.lunch, "the soggy goose", 4, ran_out),
    (Meal.lunch, "the goose sneezed because", 5, ran_out),
    (
      Meal.lunch,
      "the goose sneeze loudly",
      3,
      "All was well until “sneeze”, which can't go there in the sponge's grammar.",
    ),
    (
      Meal.breakfast,
      "the goose sneezed because",
      4,
      "After “because” there was room for 1 word, and the sentence needed more.",
    ),
  )
  tab = open_game()
  run_out_with(tab, meal, text)
  for _ in 0..2 {
    expect absorbed(tab).join(" ") == text and tab.texts(css(".reason")) == [reason]
    expect tab.count(css(".marked")) == 1 and tab.count(css(".marked:nth-child({place})")) == 1
    expect tab.count(css(".marked .blank")) == if reason == ran_out { 1 } else { 0 }
    expect tab.texts(css(".scoreboard b")).last() == "0" and pinned(tab).is_empty()
    tab.reload()
  }
}
