// What a reload or a later visit brings back, in one tab. tabs.tests has the tests with several.
import json
import test_tabs { css, wait }
import ./day { Diary }
import ./helpers { said_by }
import ./player {
  absorbed, follow_the_stars, is_a_fresh_day, open_game, passing, progress, scores, soak_anything,
  splice, standing,
}
import ./staging { load_diary, saved_diary }

with test_tabs

test "a reload in the middle of a meal brings back the day, paused" {
  set_time_limit(2m)
  tab = open_game()
  splice(tab, "custard hears the vicar ducked")
  wait(2s)
  tab.click("On to lunch")
  opening = tab.texts(css(".bubble"))
  splice(tab, "the frogs juggled")
  before = progress(tab)
  tab.key_down("enter")
  tab.reload()
  expect progress(tab) == before
  expect before == ["360", "Lunch", "360", "sponge", "Pip", "the", "frogs", "Dad", "juggled"]
  expect tab.is_visible("Resume") and tab.attribute("Hold to soak", "aria-pressed") == "false"
  wait(10s)
  expect passing(tab) is none and tab.texts(css(".bubble")) != opening

  tab.key_up("enter")
  soak_anything(tab)
  expect absorbed(tab).size == 7 and absorbed(tab)[..3] == ["the", "frogs", "juggled"]
  for meal in ["tea", "dinner", "midnight snack"] {
    tab.click("On to {meal}")
    soak_anything(tab)
  }

  tab.reload()
  tab.click("Review the day")
  expect tab.texts(css(".review q"))[0] == "Custard hears the vicar ducked."
  expect tab.texts(css(".review li b"))[0] == "360" and tab.count(css(".review li")) == 5
}

test "a wrung meal shows its verdict again, and isn't offered to the fridge again" {
  tab = open_game()
  splice(tab, "custard hears the vicar ducked")
  tab.press_in("Take down “Custard hears the vicar ducked.”", "space")
  tab.reload()
  tab.press("space")
  wait(2s)
  expect tab.texts(css(".term b")) == ["50", "30", "40", "3", "360"]
  expect tab.texts(css(".who")) == ["Pip", "Mum", "Gran"] and tab.count(css(".note")) == 0
  tab.click("On to lunch")
  expect tab.count(css(".blank")) == 7 and tab.is_visible("Pause")
}

test "a meal that has only begun comes back with its topic, and isn't paused" {
  tab = open_game()
  if each(false, true) {
    soak_anything(tab)
    tab.click("On to lunch")
  }

  before = progress(tab)
  tab.close()
  later = open_game()
  expect progress(later) == before and later.is_visible("Pause")
}

test "a saved sponge of the game's own words comes back, paused" {
  tab = open_game()
  soaked = said_by(:zoe, "Gran knows")
  load_diary(tab, Diary { seed: 1, meal: :breakfast, wrung: [], soaked })
  expect absorbed(tab) == ["Gran", "knows"] and tab.is_visible("Resume")
}

test "a day that was saved before there were seconds comes back as an ordinary day, with three" {
  words = json.encode(said_by(:gran, "Gran knows who sneezed loudly"))
  tab = open_game()
  tab.store(:local, "day", `{"seed":42,"meal":"breakfast","wrung":[` + words + `],"soaked":[]}`)
  tab.reload()
  expect tab.is_visible("An ordinary day") and standing(tab) == ["80", "3 left today"]
  tab.click("Seconds, please")
  expect tab.count(css(".blank")) == 5 and scores(tab) == ["80", "80"]
}

test "a saved day that can't be read gives a new day, which is kept" {
  tab = open_game()
  tab.store(
    :local,
    "day",
    each(
      "",
      "null",
      `{"seed": 1, "meal": "lunch", "wrung": [[{"text": "geese", "spea`,
      `{"seed": -1, "meal": "breakfast", "wrung": [], "soaked": []}`,
      `{"seed": 1, "meal": "brunch", "wrung": [], "soaked": []}`,
      `{"seed": 1, "meal": "lunch", "wrung": [[]], "soaked": []}`,
    ),
  )
  tab.reload()
  expect scores(tab) == ["0"] and tab.count(css(".blank")) == 5
  talk = tab.texts(css(".bubble"))
  tab.reload()
  expect tab.texts(css(".bubble")) == talk
}

// A breakfast whose seconds are being soaked, or were outdone, with "sneezed" where the damage
// goes.
fn saved_with_a_word_in(place: Str) -> Text {
  (sound, marked) = ("Gran knows who wept loudly", "Gran knows who sneezed loudly")
  counting = said_by(:gran, if place == "counting" { marked } else { sound })
  json.encode(Diary {
    seed: 42,
    menu: 42,
    meal: :breakfast,
    wrung: [counting],
    soaked: said_by(:gran, if place == "sponge" { "Gran sneezed" } else { "" }),
    seconds_left: 2,
    retry: if place == "outdone" { :outdone(said_by(:gran, marked)) } else { :soaking },
  })
}

test "a saved day with a word that isn't the game's gives a new day, and loses nothing else" {
  set_time_limit(2m)
  saved = saved_with_a_word_in(each("sponge", "counting", "outdone"))
  tab = open_game()
  tab.store(:local, "fridge", `{"notes": [{"text": "A.", "points": 5, "speakers": []}]}`)
  tab.store(:local, "best-day", "640")
  tab.click("Chatty")
  tab.store(:local, "day", saved)
  tab.reload()
  expect tab.is_visible("Menu 42")

  tab.store(:local, "day", saved.replace("sneezed", each("xyzzy plugh", "xyzzy", "")))
  tab.reload()
  expect is_a_fresh_day(tab) and tab.is_visible("An ordinary day")
  expect saved_diary(tab).seconds_left == 3
  expect tab.texts(css(".note blockquote, .segmented [aria-pressed=true]")) == ["Chatty", "A."]
  expect tab.is_visible("Best day: 640")
}

test "the game plays on if nothing can be saved" {
  tab = open_game()
  tab.store(:local, "day", none)
  tab.set_storage_full(true)
  tab.reload()
  follow_the_stars(tab)
  expect tab.count(css(".term")) > 0
  tab.click("On to lunch")
  soak_anything(tab)
  expect absorbed(tab).size == 7
}
