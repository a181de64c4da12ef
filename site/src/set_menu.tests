// Playing a set menu on the page.
import clock { FakeClock }
import test_tabs { BrowserTab, css, open_blank_tab, wait }
import time
import ./day { Day, Diary, Meal }
import ./family { Speaker, Word }
import ./helpers { said_by }
import ./player { absorbed, load_diary, open_game, soak_anything, splice }

with test_tabs

fn menu_shown(tab: BrowserTab) -> Text? { tab.texts(css(".menu-bar strong")).first() }

fn pinned(tab: BrowserTab) -> List<Text> { tab.texts(css(".note blockquote")) }

fn late_on_the_eighth() -> Int {
  time.parse("2027-01-08T23:30:00Z")?.ms() else panic("it's a time")
}

test "Today's menu goes by the player's own date, and midnight doesn't change a day in play"
    with Clock = FakeClock { ms: late_on_the_eighth() } {
  (zone, number, half_an_hour_on) =
    each(("Europe/London", 20270108, 20270109), ("Asia/Tokyo", 20270109, 20270109))
  tab = open_blank_tab()
  tab.set_time_zone(zone)
  tab.visit("/")
  expect menu_shown(tab) is none and tab.is_visible("An ordinary day")
  tab.click("Today's menu")
  expect menu_shown(tab) == "Menu {number}" and tab.is_visible("10 remarks to come")
  expect tab.is_focused("Hold to soak")

  tab.press("p")
  wait(31m)
  expect menu_shown(tab) == "Menu {number}"
  tab.reload()
  expect menu_shown(tab) == "Menu {number}"
  tab.click("Today's menu")
  expect menu_shown(tab) == "Menu {half_an_hour_on}"
}

test "Today's menu asks first if the day is under way" {
  tab = open_game()
  splice(tab, "why")
  tab.click("Today's menu")
  tab.click("Keep playing")
  expect menu_shown(tab) is none and absorbed(tab) == ["why"]
  tab.click("Today's menu")
  tab.click("Start menu 20270301")
  expect menu_shown(tab) == "Menu 20270301" and absorbed(tab).is_empty()
}

// Puts these words in the sponge, and lets the last word of menu 42's talk go by.
fn run_out_with(tab: BrowserTab, meal: Meal, text: Str) {
  diary = Diary { seed: 42, menu: 42, meal, wrung: List.filled(Int(meal), []), soaked: [] }
  run_out(tab, diary, said_by(:mum, text))
}

fn run_out(tab: BrowserTab, diary: Diary, soaked: [Word]) {
  talk = Day.resumed(diary)?.round.air.bubbles else panic("it's a day")
  load_diary(tab, Diary { ..diary, soaked, heard: talk.size - 1 })
  tab.click("Resume")
  wait(6s)
}

test "when the talk runs out, a short sentence is scored and pinned" {
  (text, written, points) = each(
    ("the goose sneezed", "The goose sneezed.", "30"),
    ("Gran knows who sneezed", "Gran knows who sneezed.", "70"),
  )
  tab = open_game()
  run_out_with(tab, :lunch, text)
  for _ in 0..2 {
    expect absorbed(tab).join(" ") == text and tab.count(css(".marked, .blank")) == 0
    expect tab.texts(css(".scoreboard b")) == ["0", points, points] and pinned(tab) == [written]
    expect tab.texts(css(".term:last-child b")) == [points]
      and tab.is_visible("Pinned to the fridge")
    tab.reload()
  }
}

const ran_out = "The talk ran out before the sponge had a sentence."

test "when the talk runs out, a muddle is marked at a word or at the first empty place" {
  (meal, text, place, reason) = each(
    (Meal.lunch, "the soggy goose", 4, ran_out),
    (Meal.lunch, "the goose sneezed because", 5, ran_out),
    (
      Meal.lunch,
      "the goose sneeze loudly",
      3,
      "All was well until “sneeze”, which can't go there in the sponge's grammar.",
    ),
    (
      Meal.breakfast,
      "the goose sneezed because",
      4,
      "After “because” there was room for 1 word, and the sentence needed more.",
    ),
  )
  tab = open_game()
  run_out_with(tab, meal, text)
  for _ in 0..2 {
    expect absorbed(tab).join(" ") == text and tab.texts(css(".reason")) == [reason]
    expect tab.count(css(".marked")) == 1 and tab.count(css(".marked:nth-child({place})")) == 1
    expect tab.count(css(".marked .blank")) == if reason == ran_out { 1 } else { 0 }
    expect tab.texts(css(".scoreboard b")).last() == "0" and pinned(tab).is_empty()
    tab.reload()
  }
}

// Gives each word that reaches the sponge, with its speaker, and each count that's shown.
fn let_the_rest_pass(tab: BrowserTab) -> (List<Text>, List<Text>) {
  var reached = List<Text>(), counts = List<Text>(), last: Text? = none
  while tab.count(css(".verdict")) == 0 {
    count = tab.texts(css(".to-come"))[0]
    if counts.last() != count { counts.push(count) }
    word = passing_with_speaker(tab)
    if word != last and word is some(new) { reached.push(new) }
    last = word
    tab.press("right")
    wait(200ms)
  }

  (reached, counts)
}

fn passing_with_speaker(tab: BrowserTab) -> Text? {
  word = try player.passing(tab)
  speaker = try Speaker.all.first_where(who => tab.count(css(".by-{who.name} .passing")) == 1)
  "{speaker.title}: {word}"
}

test "two browsers hear the same ten remarks, whatever their pace, soaking and reloads" {
  set_time_limit(3m)
  tab = open_game("/?menu=42")
  tab.click("Frantic")
  (reached, counts) = let_the_rest_pass(tab)
  bubbles = Day.of_menu(42).round.air.bubbles
  expect reached == bubbles.map(bubble => "{bubble.word.speaker.title}: {bubble.word.text}")
  for speaker in Speaker.all {
    expect bubbles.count(bubble => bubble.begins_remark and bubble.word.speaker == speaker) == 2
  }

  expect counts == List.filled_by(11, i => "{(10 - i).with_noun("remark", "remarks")} to come")
  wait(2s)
  expect tab.count(css(".marked:first-child .blank")) == 1 and tab.is_visible(ran_out)
  expect tab.texts(css(".scoreboard b")) == ["0", "0"] and pinned(tab).is_empty()
  tab.click("On to lunch")
  expect tab.count(css(".blank")) == 7 and tab.is_visible("15 remarks to come")

  other = open_game("/?menu=42", browser: "other")
  tab.close()
  other.click("Word by word")
  var soaked = List<Text>()
  for _ in 0..2 {
    _ = player.next_word(other)
    soaked.push(passing_with_speaker(other) else panic("a word is waiting"))
    other.press("space")
  }

  other.reload()
  expect other.is_visible("Resume") and other.is_visible("9 remarks to come")
  expect other.texts(css(".name-tag"))[0] == bubbles[2].word.speaker.title
  expect soaked + let_the_rest_pass(other).0 == reached
}

test "a menu's talk starts again at seconds, and on a reload with an empty sponge" {
  tab = open_game("/?menu=42")
  opening = tab.texts(css(".bubble"))
  wait(15s)
  expect tab.texts(css(".bubble")) != opening
  tab.reload()
  expect tab.texts(css(".bubble")) == opening and tab.is_visible("Pause")
  soak_anything(tab)
  tab.click("Seconds, please")
  expect tab.texts(css(".bubble")) == opening and tab.is_visible("10 remarks to come")
}

fn is_asking(tab: BrowserTab) -> Bool { tab.is_visible("Give up on today?") }

test "a link asks first, acts once, and resumes its menu if that's the saved day" {
  tab = open_game()
  splice(tab, "why")
  ordinary = player.saved_diary(tab)
  tab.visit("/?menu=42")
  expect is_asking(tab)
  tab.click("Keep playing")
  for _ in 0..2 {
    expect not is_asking(tab) and absorbed(tab) == ["why"] and menu_shown(tab) is none
    expect player.saved_diary(tab) == ordinary
    tab.reload()
  }

  tab.visit("/?menu=42")
  tab.click("Start menu 42")
  soak_anything(tab)
  verdict = tab.texts(css(".verdict"))
  tab.visit("/?menu=42")
  expect not is_asking(tab) and tab.texts(css(".verdict")) == verdict
  expect menu_shown(tab) == "Menu 42"
  tab.visit("/?menu=43")
  tab.click("Keep playing")

  tab.click("New day")
  tab.click("Start a new day")
  tab.reload()
  expect menu_shown(tab) is none and tab.count(css(".to-come")) == 0
}

test "a link with a bad number is reported once, and changes nothing" {
  report = "That link has no such menu. Menus are numbered from 1 to 99999999."
  tab = open_game()
  splice(tab, "why")
  before = player.saved_diary(tab)
  tab.visit("/?menu={each("0", "100000000", "soup", "")}")
  expect tab.is_visible(report) and not is_asking(tab)
  expect absorbed(tab) == ["why"] and player.saved_diary(tab) == before
  tab.reload()
  expect not tab.is_visible(report)
}

// The first words are each from a different person, and the rest from the last of those people.
fn said_by_several(people: Size, text: Str) -> List<Word> {
  var words = said_by(:gran, text)
  for i, edit word in words { word.speaker = Speaker.all[min(i, people - 1)] }
  words
}

test "a menu's result can be copied without its sayings, and the menu played again" {
  set_time_limit(2m)
  tab = open_game("/?menu=42")
  opening = tab.texts(css(".bubble"))
  wrung = [
    said_by_several(1, "Gran knows who sneezed loudly"),
    said_by_several(1, "the soggy"),
    said_by_several(4, "the soggy ferret sneezed loudly again"),
    said_by_several(5, "Gran knows who sneezed loudly"),
  ]
  diary = Diary { seed: 42, menu: 42, meal: :midnight, wrung, soaked: [], seconds_left: 1 }
  run_out(
    tab,
    diary,
    said_by_several(5, "geese who knit know Gran knows who sneezed loudly again today"),
  )
  tab.click("Review the day")
  tab.click("Copy result")
  (result, link) = (tab.copied() else "").cut_last('\n')
  expect result == """
    The Eavesdropping Sponge, menu 42
    Breakfast: 80
    Lunch: 0
    Tea: 240
    Dinner: 400
    Midnight snack: 1,150
    Total: 1,870
    """
  expect link == "https://page.test/?menu=42"
  expect tab.is_visible("Copied.")

  tab.click("Play it again")
  expect menu_shown(tab) == "Menu 42" and tab.texts(css(".bubble")) == opening
  expect tab.texts(css("[aria-current=step] span, .scoreboard b")) == ["Breakfast", "0"]
  expect tab.is_visible("Best day: 1,870") and tab.is_focused("Hold to soak")
  soak_anything(tab)
  expect tab.is_visible("3 left today")
}
