import test_tabs { BrowserTab, css, wait }
import ./player { absorbed, open_game, passing, soak_anything, splice }

with test_tabs

// All that the page shows of the day, but for the talk.
fn progress(tab: BrowserTab) -> List<Text> {
  tab.texts(css("[aria-current=step] span, .scoreboard b, mark, .who, .words .word, .balloon"))
}

test "a reload in the middle of a meal brings back the day, paused" {
  set_time_limit(2m)
  tab = open_game()
  splice(tab, "custard hears the vicar ducked")
  wait(2s)
  tab.click("On to lunch")
  opening = tab.texts(css(".bubble"))
  splice(tab, "the frogs juggled")
  before = progress(tab)
  tab.key_down("enter")
  tab.reload()
  expect progress(tab) == before
  expect before == ["360", "Lunch", "360", "sponge", "Pip", "the", "frogs", "Dad", "juggled"]
  expect tab.is_visible("Resume") and tab.attribute("Hold to soak", "aria-pressed") == "false"
  wait(10s)
  expect passing(tab) is none and tab.texts(css(".bubble")) != opening

  tab.key_up("enter")
  soak_anything(tab)
  expect absorbed(tab).size == 7 and absorbed(tab)[..3] == ["the", "frogs", "juggled"]
  for meal in ["tea", "dinner", "midnight snack"] {
    tab.click("On to {meal}")
    soak_anything(tab)
  }

  tab.reload()
  tab.click("Review the day")
  expect tab.texts(css(".review q"))[0] == "Custard hears the vicar ducked."
  expect tab.texts(css(".review li b"))[0] == "360" and tab.count(css(".review li")) == 5
}

test "a wrung meal shows its verdict again, and isn't offered to the fridge again" {
  tab = open_game()
  splice(tab, "custard hears the vicar ducked")
  tab.press_in("Take down “Custard hears the vicar ducked.”", "space")
  tab.reload()
  tab.press("space")
  wait(2s)
  expect tab.texts(css(".term b")) == ["50", "30", "40", "3", "360"]
  expect tab.texts(css(".who")) == ["Pip", "Mum", "Gran"] and tab.count(css(".note")) == 0
  tab.click("On to lunch")
  expect tab.count(css(".blank")) == 7 and tab.is_visible("Pause")
}

test "a meal that has only begun comes back with its topic, and isn't paused" {
  tab = open_game()
  if each(false, true) {
    soak_anything(tab)
    tab.click("On to lunch")
  }

  before = progress(tab)
  tab.close()
  later = open_game()
  expect progress(later) == before and later.is_visible("Pause")
}

test "open tabs keep their own days, and a reload gets the one that last moved on" {
  set_time_limit(2m)
  tabs = [open_game(), open_game()]
  splice(tabs[0], "why does the moon smell")
  splice(tabs[1], "those slugs")
  expect absorbed(tabs[0]).size == 5 and progress(open_game()) == progress(tabs[1])

  tabs[0].click("On to lunch")
  wait(5s)
  expect absorbed(tabs[1]) == ["those", "slugs"]
  expect progress(open_game()) == progress(tabs[0])

  // Neither a pause nor the talk going by counts as moving on.
  tabs[1].press("p")
  tabs[1].reload()
  expect progress(tabs[1]) == progress(tabs[0]) and tabs[1].count(css(".blank")) == 7
}

test "a saved day that can't be read gives a new day, which is kept" {
  tab = open_game()
  tab.store(
    :local,
    "day",
    each(
      "",
      "null",
      `{"seed": 1, "meal": "lunch", "wrung": [[{"text": "geese", "spea`,
      `{"seed": -1, "meal": "breakfast", "wrung": [], "soaked": []}`,
      `{"seed": 1, "meal": "brunch", "wrung": [], "soaked": []}`,
      `{"seed": 1, "meal": "lunch", "wrung": [[]], "soaked": []}`,
    ),
  )
  tab.reload()
  expect tab.texts(css(".scoreboard b")) == ["0"] and tab.count(css(".blank")) == 5
  talk = tab.texts(css(".bubble"))
  tab.reload()
  expect tab.texts(css(".bubble")) == talk
}

test "the game plays on if nothing can be saved" {
  tab = open_game()
  tab.store(:local, "day", none)
  tab.set_storage_full(true)
  tab.reload()
  player.follow_the_stars(tab)
  expect tab.count(css(".term")) > 0
  tab.click("On to lunch")
  soak_anything(tab)
  expect absorbed(tab).size == 7
}
