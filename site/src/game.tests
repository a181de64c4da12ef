import json
import test_tabs { BrowserTab, css, wait }
import ./helpers { said_by }
import ./player {
  absorbed, follow_the_stars, is_asking, next_word, open_game, passing, scores, soak_anything,
  splice,
}
import ./staging { load_diary, saved_diary }

with test_tabs

// All that the page shows of the day, but for the talk.
fn progress(tab: BrowserTab) -> List<Text> {
  tab.texts(css("[aria-current=step] span, .scoreboard b, mark, .who, .words .word, .balloon"))
}

test "a reload in the middle of a meal brings back the day, paused" {
  set_time_limit(2m)
  tab = open_game()
  splice(tab, "custard hears the vicar ducked")
  wait(2s)
  tab.click("On to lunch")
  opening = tab.texts(css(".bubble"))
  splice(tab, "the frogs juggled")
  before = progress(tab)
  tab.key_down("enter")
  tab.reload()
  expect progress(tab) == before
  expect before == ["360", "Lunch", "360", "sponge", "Pip", "the", "frogs", "Dad", "juggled"]
  expect tab.is_visible("Resume") and tab.attribute("Hold to soak", "aria-pressed") == "false"
  wait(10s)
  expect passing(tab) is none and tab.texts(css(".bubble")) != opening

  tab.key_up("enter")
  soak_anything(tab)
  expect absorbed(tab).size == 7 and absorbed(tab)[..3] == ["the", "frogs", "juggled"]
  for meal in ["tea", "dinner", "midnight snack"] {
    tab.click("On to {meal}")
    soak_anything(tab)
  }

  tab.reload()
  tab.click("Review the day")
  expect tab.texts(css(".review q"))[0] == "Custard hears the vicar ducked."
  expect tab.texts(css(".review li b"))[0] == "360" and tab.count(css(".review li")) == 5
}

test "a wrung meal shows its verdict again, and isn't offered to the fridge again" {
  tab = open_game()
  splice(tab, "custard hears the vicar ducked")
  tab.press_in("Take down “Custard hears the vicar ducked.”", "space")
  tab.reload()
  tab.press("space")
  wait(2s)
  expect tab.texts(css(".term b")) == ["50", "30", "40", "3", "360"]
  expect tab.texts(css(".who")) == ["Pip", "Mum", "Gran"] and tab.count(css(".note")) == 0
  tab.click("On to lunch")
  expect tab.count(css(".blank")) == 7 and tab.is_visible("Pause")
}

test "a meal that has only begun comes back with its topic, and isn't paused" {
  tab = open_game()
  if each(false, true) {
    soak_anything(tab)
    tab.click("On to lunch")
  }

  before = progress(tab)
  tab.close()
  later = open_game()
  expect progress(later) == before and later.is_visible("Pause")
}

test "open tabs keep their own days, and a reload gets the one that last moved on" {
  set_time_limit(2m)
  tabs = [open_game(), open_game()]
  splice(tabs[0], "why does the moon smell")
  splice(tabs[1], "those slugs")
  expect absorbed(tabs[0]).size == 5 and progress(open_game()) == progress(tabs[1])

  tabs[0].click("On to lunch")
  wait(5s)
  expect absorbed(tabs[1]) == ["those", "slugs"]
  expect progress(open_game()) == progress(tabs[0])

  // Neither a pause nor the talk going by counts as moving on.
  tabs[1].press("p")
  tabs[1].reload()
  expect progress(tabs[1]) == progress(tabs[0]) and tabs[1].count(css(".blank")) == 7
}

test "a saved day that can't be read gives a new day, which is kept" {
  tab = open_game()
  tab.store(
    :local,
    "day",
    each(
      "",
      "null",
      `{"seed": 1, "meal": "lunch", "wrung": [[{"text": "geese", "spea`,
      `{"seed": -1, "meal": "breakfast", "wrung": [], "soaked": []}`,
      `{"seed": 1, "meal": "brunch", "wrung": [], "soaked": []}`,
      `{"seed": 1, "meal": "lunch", "wrung": [[]], "soaked": []}`,
    ),
  )
  tab.reload()
  expect scores(tab) == ["0"] and tab.count(css(".blank")) == 5
  talk = tab.texts(css(".bubble"))
  tab.reload()
  expect tab.texts(css(".bubble")) == talk
}

test "the game plays on if nothing can be saved" {
  tab = open_game()
  tab.store(:local, "day", none)
  tab.set_storage_full(true)
  tab.reload()
  follow_the_stars(tab)
  expect tab.count(css(".term")) > 0
  tab.click("On to lunch")
  soak_anything(tab)
  expect absorbed(tab).size == 7
}

fn is_a_fresh_day(tab: BrowserTab) -> Bool {
  tab.texts(css("[aria-current=step] span, .scoreboard b")) == ["Breakfast", "0"]
    and tab.count(css(".blank")) == 5
    and tab.is_visible("Pause")
}

test "New day asks first, and leaves the fridge, the best day and the settings" {
  tab = open_game()
  splice(tab, "custard hears the vicar ducked")
  tab.click("Hints")
  tab.reload()
  before = progress(tab)
  tab.click("New day")
  tab.click("Keep playing")
  expect progress(tab) == before
  tab.reload()
  expect progress(tab) == before

  tab.click("New day")
  tab.click("Start a new day")
  expect is_a_fresh_day(tab) and tab.is_focused("Hold to soak")
  tab.reload()
  expect is_a_fresh_day(tab) and tab.is_visible("Best day: 360") and tab.count(css(".note")) == 1
  expect tab.attribute("Hints", "aria-pressed") == "false"
}

type Stage = untouched | one_word | paused | wringing | start_of_lunch | last_meal | finished

test "New day works at any time, and asks just when the day is under way" {
  set_time_limit(3m)
  stage = each(Stage.all)
  tab = open_game()
  match stage {
    :untouched => tab.press("p")
    :one_word => splice(tab, "why")
    :paused => {
      splice(tab, "why")
      tab.reload()
    }
    :wringing => splice(tab, "why does the moon smell")
    :start_of_lunch | :last_meal | :finished => {
      meals = ["lunch", "tea", "dinner", "midnight snack"]
      for meal in meals[..if stage == :start_of_lunch { 1 } else { 4 }] {
        soak_anything(tab)
        tab.click("On to {meal}")
      }

      if stage == :finished { soak_anything(tab) }
    }
  }

  tab.click("New day")
  expect is_asking(tab) == (stage is not :untouched | :finished)
  if is_asking(tab) { tab.click("Start a new day") }
  expect is_a_fresh_day(tab) and tab.is_focused("Hold to soak")
  first_word = tab.texts(css(".bubble"))[0]
  wait(2800ms)
  tab.press("space")
  expect absorbed(tab) == [first_word]
}

test "nothing is soaked or missed while New day asks, and Space soaks afterward" {
  tab = open_game()
  splice(tab, "why")
  while passing(tab) is not none { wait(100ms) }
  tab.key_down("space")
  tab.click("New day")
  wait(10s)
  if each(true, false) { tab.press("escape") } else { tab.press_in("Keep playing", "enter") }
  expect not is_asking(tab) and next_word(tab) == "does" and absorbed(tab) == ["why"]
  tab.key_up("space")
  tab.press("space")
  expect absorbed(tab) == ["why", "does"]
}

test "a word that was let past isn't let past on a new day" {
  tab = open_game()
  tab.click("Word by word")
  wait(3s)
  tab.click("Let it pass")
  tab.click("New day")
  first_word = tab.texts(css(".bubble"))[0]
  wait(5s)
  expect passing(tab) == first_word
}

// A breakfast whose seconds are being soaked, or were outdone, with "sneezed" where the damage
// goes.
fn saved_with_a_word_in(place: Str) -> Text {
  (sound, marked) = ("Gran knows who wept loudly", "Gran knows who sneezed loudly")
  counting = said_by(:gran, if place == "counting" { marked } else { sound })
  json.encode(Diary {
    seed: 42,
    menu: 42,
    meal: :breakfast,
    wrung: [counting],
    soaked: said_by(:gran, if place == "sponge" { "Gran sneezed" } else { "" }),
    seconds_left: 2,
    retry: if place == "outdone" { :outdone(said_by(:gran, marked)) } else { :soaking },
  })
}

test "a saved day with a word that isn't the game's gives a new day, and loses nothing else" {
  set_time_limit(2m)
  saved = saved_with_a_word_in(each("sponge", "counting", "outdone"))
  tab = open_game()
  tab.store(:local, "fridge", `{"notes": [{"text": "A.", "points": 5, "speakers": []}]}`)
  tab.store(:local, "best-day", "640")
  tab.click("Chatty")
  tab.store(:local, "day", saved)
  tab.reload()
  expect tab.is_visible("Menu 42")

  tab.store(:local, "day", saved.replace("sneezed", each("xyzzy plugh", "xyzzy", "")))
  tab.reload()
  expect is_a_fresh_day(tab) and tab.is_visible("An ordinary day")
  expect saved_diary(tab).seconds_left == 3
  expect tab.texts(css(".note blockquote, .segmented [aria-pressed=true]")) == ["Chatty", "A."]
  expect tab.is_visible("Best day: 640")
}

test "a saved sponge of the game's own words comes back, paused" {
  tab = open_game()
  soaked = said_by(:zoe, "Gran knows")
  load_diary(tab, Diary { seed: 1, meal: :breakfast, wrung: [], soaked })
  expect absorbed(tab) == ["Gran", "knows"] and tab.is_visible("Resume")
}
