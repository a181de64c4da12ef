// Playing a set menu on the page.
import clock { FakeClock }
import test_tabs { BrowserTab, css, open_blank_tab, wait }
import time
import ./day { Day, Meal }
import ./diary { Diary }
import ./family { Speaker, Word }
import ./helpers { said_by, said_in_turn }
import ./player {
  absorbed, is_asking, is_wrung, next_word, open_game, passing, pinned, ran_out, scores,
  soak_anything, splice, sum,
}
import ./staging { run_out, saved_diary, start_of }

with test_tabs

fn menu_shown(tab: BrowserTab) -> Text? { tab.texts(css(".menu-bar strong")).first() }

fn late_on_the_eighth() -> Int {
  time.parse("2027-01-08T23:30:00Z")?.ms() else panic("it's a time")
}

test "the meal in README.md plays as shown" {
  tab = open_game("/?menu=42")
  tab.click("Word by word")
  expect tab.texts(css("mark")) == ["kettle"]
  heard = "why does THE SOCK smell like glitter if the ferret EATS we must wobble "
    + "THE spanners vanished behind the KETTLE"
  for word in heard.words() {
    wait(3s)
    expect passing(tab) == word.lower_ascii()
    tab.press(if word == word.upper_ascii() { "space" } else { "right" })
  }

  wait(2s)
  expect tab.texts(css(".balloon")) == ["The sock eats the kettle."]
  expect sum(tab) == "( 50 words + 40 topic ) × 3 speakers = 270 points"
  expect pinned(tab) == ["The sock eats the kettle."] and tab.is_enabled("On to lunch")
}

test "Today's menu goes by the player's own date, and midnight doesn't change a day in play"
    with Clock = FakeClock { ms: late_on_the_eighth() } {
  (zone, number, half_an_hour_on) =
    each(("Europe/London", 20270108, 20270109), ("Asia/Tokyo", 20270109, 20270109))
  tab = open_blank_tab()
  tab.set_time_zone(zone)
  tab.visit("/")
  expect menu_shown(tab) is none and tab.is_visible("An ordinary day")
  tab.click("Today's menu")
  expect menu_shown(tab) == "Menu {number}" and tab.is_visible("10 remarks to come")
  expect tab.is_focused("Hold to soak")

  tab.press("p")
  wait(31m)
  expect menu_shown(tab) == "Menu {number}"
  tab.reload()
  expect menu_shown(tab) == "Menu {number}"
  tab.click("Today's menu")
  expect menu_shown(tab) == "Menu {half_an_hour_on}"
}

test "Today's menu asks first if the day is under way" {
  tab = open_game()
  splice(tab, "why")
  tab.click("Today's menu")
  tab.click("Keep playing")
  expect menu_shown(tab) is none and absorbed(tab) == ["why"]
  tab.click("Today's menu")
  tab.click("Start menu 20270301")
  expect menu_shown(tab) == "Menu 20270301" and absorbed(tab).is_empty()
}

test "when the talk runs out, a short sentence is scored and pinned" {
  (text, written, points) = each(
    ("the goose sneezed", "The goose sneezed.", "30"),
    ("Gran knows who sneezed", "Gran knows who sneezed.", "70"),
  )
  tab = open_game()
  run_out(tab, start_of(:lunch), said_by(:mum, text))
  for _ in 0..2 {
    expect absorbed(tab).join(" ") == text and tab.count(css(".marked, .blank")) == 0
    expect scores(tab) == ["0", points, points] and pinned(tab) == [written]
    expect tab.texts(css(".term:last-child b")) == [points]
      and tab.is_visible("Pinned to the fridge")
    tab.reload()
  }
}

test "when the talk runs out, a muddle is marked at a word or at the first empty place" {
  (meal, text, place, reason) = each(
    (Meal.lunch, "the soggy goose", 4, ran_out),
    (Meal.lunch, "the goose sneezed because", 5, ran_out),
    (
      Meal.lunch,
      "the goose sneeze loudly",
      3,
      "All was well until “sneeze”, which can't go there in the sponge's grammar.",
    ),
    (
      Meal.breakfast,
      "the goose sneezed because",
      4,
      "After “because” there was room for 1 word, and the sentence needed more.",
    ),
  )
  tab = open_game()
  run_out(tab, start_of(meal), said_by(:mum, text))
  for _ in 0..2 {
    expect absorbed(tab).join(" ") == text and tab.texts(css(".reason")) == [reason]
    expect tab.count(css(".marked")) == 1 and tab.count(css(".marked:nth-child({place})")) == 1
    expect tab.count(css(".marked .blank")) == if reason == ran_out { 1 } else { 0 }
    expect scores(tab).last() == "0" and pinned(tab).is_empty()
    tab.reload()
  }
}

// Gives each word that reaches the sponge, with its speaker, and each count that's shown.
fn let_the_rest_pass(tab: BrowserTab) -> (List<Text>, List<Text>) {
  var reached = List<Text>(), counts = List<Text>(), last: Text? = none
  while not is_wrung(tab) {
    count = tab.texts(css(".to-come"))[0]
    if counts.last() != count { counts.push(count) }
    word = passing_with_speaker(tab)
    if word != last and word is some(new) { reached.push(new) }
    last = word
    tab.press("right")
    wait(200ms)
  }

  (reached, counts)
}

fn passing_with_speaker(tab: BrowserTab) -> Text? {
  word = try passing(tab)
  speaker = try Speaker.all.first_where(who => tab.count(css(".by-{who.name} .passing")) == 1)
  "{speaker.title}: {word}"
}

test "two browsers hear the same ten remarks, whatever their pace, soaking and reloads" {
  set_time_limit(3m)
  tab = open_game("/?menu=42")
  tab.click("Frantic")
  (reached, counts) = let_the_rest_pass(tab)
  bubbles = Day.of_menu(42).round.air.bubbles
  expect reached == bubbles.map(bubble => "{bubble.word.speaker.title}: {bubble.word.text}")
  for speaker in Speaker.all {
    expect bubbles.count(bubble => bubble.begins_remark and bubble.word.speaker == speaker) == 2
  }

  expect counts == List.filled_by(11, i => "{(10 - i).with_noun("remark", "remarks")} to come")
  wait(2s)
  expect tab.count(css(".marked:first-child .blank")) == 1 and tab.is_visible(ran_out)
  expect scores(tab) == ["0", "0"] and pinned(tab).is_empty()
  tab.click("On to lunch")
  expect tab.count(css(".blank")) == 7 and tab.is_visible("15 remarks to come")

  other = open_game("/?menu=42", browser: "other")
  tab.close()
  other.click("Word by word")
  var soaked = List<Text>()
  for _ in 0..2 {
    _ = next_word(other)
    soaked.push(passing_with_speaker(other) else panic("a word is waiting"))
    other.press("space")
  }

  other.reload()
  expect other.is_visible("Resume") and other.is_visible("9 remarks to come")
  expect other.texts(css(".name-tag"))[0] == bubbles[2].word.speaker.title
  expect soaked + let_the_rest_pass(other).0 == reached
}

test "a menu's talk starts again at seconds, and on a reload with an empty sponge" {
  tab = open_game("/?menu=42")
  opening = tab.texts(css(".bubble"))
  wait(15s)
  expect tab.texts(css(".bubble")) != opening
  tab.reload()
  expect tab.texts(css(".bubble")) == opening and tab.is_visible("Pause")
  soak_anything(tab)
  tab.click("Seconds, please")
  expect tab.texts(css(".bubble")) == opening and tab.is_visible("10 remarks to come")
}

test "a link asks first, acts once, and resumes its menu if that's the saved day" {
  tab = open_game()
  splice(tab, "why")
  ordinary = saved_diary(tab)
  tab.visit("/?menu=42")
  expect is_asking(tab)
  tab.click("Keep playing")
  for _ in 0..2 {
    expect not is_asking(tab) and absorbed(tab) == ["why"] and menu_shown(tab) is none
    expect saved_diary(tab) == ordinary
    tab.reload()
  }

  tab.visit("/?menu=42")
  tab.click("Start menu 42")
  soak_anything(tab)
  verdict = tab.texts(css(".verdict"))
  tab.visit("/?menu=42")
  expect not is_asking(tab) and tab.texts(css(".verdict")) == verdict
  expect menu_shown(tab) == "Menu 42"
  tab.visit("/?menu=43")
  tab.click("Keep playing")

  tab.click("New day")
  tab.click("Start a new day")
  tab.reload()
  expect menu_shown(tab) is none and tab.count(css(".to-come")) == 0
}

test "a link with a bad number is reported once, and changes nothing" {
  report = "That link has no such menu. Menus are numbered from 1 to 99999999."
  tab = open_game()
  splice(tab, "why")
  before = saved_diary(tab)
  tab.visit("/?menu={each("0", "100000000", "soup", "")}")
  expect tab.is_visible(report) and not is_asking(tab)
  expect absorbed(tab) == ["why"] and saved_diary(tab) == before
  tab.reload()
  expect not tab.is_visible(report)
}

test "a menu's result can be copied without its sayings, and the menu played again" {
  set_time_limit(2m)
  tab = open_game("/?menu=42")
  opening = tab.texts(css(".bubble"))
  wrung = [
    said_by(:gran, "Gran knows who sneezed loudly"),
    said_by(:gran, "the soggy"),
    said_in_turn("the soggy ferret sneezed") + said_by(:zoe, "loudly again"),
    said_in_turn("Gran knows who sneezed loudly"),
  ]
  diary = Diary { seed: 42, menu: 42, meal: :midnight, wrung, soaked: [], seconds_left: 1 }
  run_out(
    tab,
    diary,
    said_in_turn("geese who knit know Gran")
      + said_by(:pip, "knows who sneezed loudly again today"),
  )
  tab.click("Review the day")
  tab.click("Copy result")
  (result, link) = (tab.copied() else "").cut_last('\n')
  expect result == """
    The Eavesdropping Sponge, menu 42
    Breakfast: 80
    Lunch: 0
    Tea: 240
    Dinner: 400
    Midnight snack: 1,150
    Total: 1,870
    """
  expect link == "https://page.test/?menu=42"
  expect tab.is_visible("Copied.")

  tab.click("Play it again")
  expect menu_shown(tab) == "Menu 42" and tab.texts(css(".bubble")) == opening
  expect tab.texts(css("[aria-current=step] span, .scoreboard b")) == ["Breakfast", "0"]
  expect tab.is_visible("Best day: 1,870") and tab.is_focused("Hold to soak")
  soak_anything(tab)
  expect tab.is_visible("3 left today")
}
