// What a reload or a later visit brings back, in one tab. tabs.tests has the tests with several.
import json
import test_tabs { css, wait }
import ./diary { Diary }
import ./family { Speaker }
import ./helpers { said_by }
import ./player {
  absorbed, follow_the_stars, is_a_fresh_day, offers_bonus, open_game, passing, progress, scores,
  soak_anything, splice, standing, sum,
}
import ./staging { load_diary, saved_diary }

with test_tabs

test "a reload in the middle of a meal brings back the day, paused" {
  set_time_limit(2m)
  tab = open_game()
  splice(tab, "custard hears the vicar ducked")
  wait(2s)
  tab.click("On to lunch")
  opening = tab.texts(css(".bubble"))
  splice(tab, "the frogs juggled")
  before = progress(tab)
  tab.key_down("enter")
  tab.reload()
  expect progress(tab) == before
  expect before == ["360", "Lunch", "360", "sponge", "Pip", "the", "frogs", "Dad", "juggled"]
  expect tab.is_visible("Resume") and tab.attribute("Hold to soak", "aria-pressed") == "false"
  wait(10s)
  expect passing(tab) is none and tab.texts(css(".bubble")) != opening

  tab.key_up("enter")
  soak_anything(tab)
  expect absorbed(tab).size == 7 and absorbed(tab)[..3] == ["the", "frogs", "juggled"]
  for meal in ["tea", "dinner", "midnight snack"] {
    tab.click("On to {meal}")
    soak_anything(tab)
  }

  tab.reload()
  tab.click("Review the day")
  expect tab.texts(css(".review q"))[0] == "Custard hears the vicar ducked."
  expect tab.texts(css(".review li b"))[0] == "360" and tab.count(css(".review li")) == 5
}

test "a wrung meal shows its verdict again, and isn't offered to the fridge again" {
  tab = open_game()
  splice(tab, "custard hears the vicar ducked")
  tab.press_in("Take down “Custard hears the vicar ducked.”", "space")
  tab.reload()
  tab.press("space")
  wait(2s)
  expect tab.texts(css(".term b")) == ["50", "30", "40", "3", "360"]
  expect tab.texts(css(".who")) == ["Pip", "Mum", "Gran"] and tab.count(css(".note")) == 0
  tab.click("On to lunch")
  expect tab.count(css(".blank")) == 7 and tab.is_visible("Pause")
}

test "a meal that has only begun comes back with its topic, and isn't paused" {
  tab = open_game()
  if each(false, true) {
    soak_anything(tab)
    tab.click("On to lunch")
  }

  before = progress(tab)
  tab.close()
  later = open_game()
  expect progress(later) == before and later.is_visible("Pause")
}

test "a saved sponge of the game's own words comes back, paused" {
  tab = open_game()
  soaked = said_by(:zoe, "Gran knows")
  load_diary(tab, Diary { seed: 1, meal: :breakfast, wrung: [], soaked })
  expect absorbed(tab) == ["Gran", "knows"] and tab.is_visible("Resume")
}

test "a day that was saved before there were seconds comes back as an ordinary day, with three" {
  words = json.encode(said_by(:gran, "Gran knows who sneezed loudly"))
  tab = open_game()
  tab.store(:local, "day", `{"seed":42,"meal":"breakfast","wrung":[` + words + `],"soaked":[]}`)
  tab.reload()
  expect tab.is_visible("An ordinary day") and standing(tab) == ["80", "3 left today"]
  tab.click("Seconds, please")
  expect tab.count(css(".blank")) == 5 and scores(tab) == ["80", "80"]
}

test "a saved day that can't be read gives a new day, which is kept" {
  tab = open_game()
  tab.store(
    :local,
    "day",
    each(
      "",
      "null",
      `{"seed": 1, "meal": "lunch", "wrung": [[{"text": "geese", "spea`,
      `{"seed": -1, "meal": "breakfast", "wrung": [], "soaked": []}`,
      `{"seed": 1, "meal": "brunch", "wrung": [], "soaked": []}`,
      `{"seed": 1, "meal": "lunch", "wrung": [[]], "soaked": []}`,
    ),
  )
  tab.reload()
  expect scores(tab) == ["0"] and tab.count(css(".blank")) == 5
  talk = tab.texts(css(".bubble"))
  tab.reload()
  expect tab.texts(css(".bubble")) == talk
}

// A breakfast whose seconds are being soaked, or were outdone, with "sneezed" where the damage
// goes.
fn saved_with_a_word_in(place: Str) -> Text {
  (sound, marked) = ("Gran knows who wept loudly", "Gran knows who sneezed loudly")
  counting = said_by(:gran, if place == "counting" { marked } else { sound })
  json.encode(Diary {
    seed: 42,
    menu: 42,
    meal: :breakfast,
    wrung: [counting],
    soaked: said_by(:gran, if place == "sponge" { "Gran sneezed" } else { "" }),
    seconds_left: 2,
    retry: if place == "outdone" { :outdone(said_by(:gran, marked)) } else { :unfinished },
  })
}

test "a saved day with a word that isn't the game's gives a new day, and loses nothing else" {
  set_time_limit(2m)
  saved = saved_with_a_word_in(each("sponge", "counting", "outdone"))
  tab = open_game()
  tab.store(:local, "fridge", `{"notes": [{"text": "A.", "points": 5, "speakers": []}]}`)
  tab.store(:local, "best-day", "640")
  tab.click("Chatty")
  tab.store(:local, "day", saved)
  tab.reload()
  expect tab.is_visible("Menu 42")

  tab.store(:local, "day", saved.replace("sneezed", each("xyzzy plugh", "xyzzy", "")))
  tab.reload()
  expect is_a_fresh_day(tab) and tab.is_visible("An ordinary day")
  expect saved_diary(tab).seconds_left == 3
  expect tab.texts(css(".note blockquote, .segmented [aria-pressed=true]")) == ["Chatty", "A."]
  expect tab.is_visible("Best day: 640")
}

test "the game plays on if nothing can be saved" {
  tab = open_game()
  tab.store(:local, "day", none)
  tab.set_storage_full(true)
  tab.reload()
  follow_the_stars(tab)
  expect tab.count(css(".term")) > 0
  tab.click("On to lunch")
  soak_anything(tab)
  expect absorbed(tab).size == 7
}

// These two spell the saved form out, so they fail if it changes.
test "a saved helping that was outdone opens with its own bonus, and so does the one that counts" {
  tab = open_game()
  tab.store(
    :local,
    "day",
    `{"seed":42,"meal":"breakfast","wrung":[[{"text":"geese","speaker":"gran"},`
      + `{"text":"sneezed","speaker":"mum"}]],"soaked":[],"seconds_left":2,`
      + `"retry":{"outdone":[{"text":"duck","speaker":"gran"}]},"menu":42,"heard":0,`
      + `"unaided":[true,false,false,false,false],"is_outdone_unaided":true}`,
  )
  tab.reload()
  expect tab.texts(css(".balloon")) == ["Duck!"]
  expect sum(tab) == "( 10 words + 50 no hints ) × 1 speaker = 60 points"
  expect standing(tab)
    == ["Your earlier helping still counts, for 140 points.", "60", "2 left today"]
  expect scores(tab) == ["140", "140"]
}

test "a sponge's words are saved with their place in the talk and their spell" {
  tab = open_game("/?menu=42")
  tab.store(:local, "choices", `{"has_sound":false,"has_hints":false,"spell":7}`)
  splice(tab, "the sock")
  expect tab.stored(:local, "day")
    == `{"seed":42,"meal":"breakfast","wrung":[],"soaked":[{"text":"the","speaker":"pip"},`
      + `{"text":"sock","speaker":"pip"}],"seconds_left":3,"menu":42,"heard":4,`
      + `"unaided":[false,false,false,false,false],"is_outdone_unaided":false,"begun_in":7}`

  tab.reload()
  expect tab.is_visible("Resume") and tab.is_visible("9 remarks to come") and offers_bonus(tab)
  expect tab.texts(css(".name-tag"))[0] == "Pip"
  expect tab.texts(css(".by-pip .bubble")) == ["smell", "like", "glitter"]

  tab.store(:local, "choices", `{"has_sound":false,"has_hints":false,"spell":8}`)
  tab.reload()
  expect absorbed(tab) == ["the", "sock"] and not offers_bonus(tab)
}

test "an ordinary day's talk follows from its seed, the words soaked and the seconds taken" {
  (soaked, is_seconds, speaker, remark) = each(
    ("", false, Speaker.mum, "the lentils danced in the goose"),
    ("Gran knows", false, Speaker.gran, "the budgie believed that Elvis ate his teeth"),
    ("", true, Speaker.dad, "the goose polished my sausage"),
    ("Gran knows", true, Speaker.dad, "let's whisk another cheap moustache"),
  )
  var diary = Diary { seed: 7, meal: :breakfast, wrung: [], soaked: said_by(:gran, soaked) }
  if is_seconds {
    wrung = [said_by(:gran, "Gran knows who sneezed loudly")]
    diary = Diary { ..diary, wrung, seconds_left: 2, retry: :unfinished }
  }

  tab = open_game(diary: diary)
  expect tab.texts(css("mark")) == ["goose"] and tab.texts(css(".name-tag"))[0] == speaker.title
  expect tab.texts(css(".by-{speaker.name} .bubble")).join(" ") == remark
}
