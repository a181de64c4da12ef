// Starting a new day.
import test_tabs { css, wait }
import ./player {
  absorbed, is_a_fresh_day, is_asking, next_word, open_game, passing, progress, soak_anything,
  splice,
}

with test_tabs

test "New day asks first, and leaves the fridge, the best day and the settings" {
  tab = open_game()
  splice(tab, "custard hears the vicar ducked")
  tab.click("Hints")
  tab.reload()
  before = progress(tab)
  tab.click("New day")
  tab.click("Keep playing")
  expect progress(tab) == before
  tab.reload()
  expect progress(tab) == before

  tab.click("New day")
  tab.click("Start a new day")
  expect is_a_fresh_day(tab) and tab.is_focused("Hold to soak")
  tab.reload()
  expect is_a_fresh_day(tab) and tab.is_visible("Best day: 360") and tab.count(css(".note")) == 1
  expect tab.attribute("Hints", "aria-pressed") == "false"
}

type Stage = untouched | one_word | paused | wringing | start_of_lunch | last_meal | finished

test "New day works at any time, and asks just when the day is under way" {
  set_time_limit(3m)
  stage = each(Stage.all)
  tab = open_game()
  match stage {
    :untouched => tab.press("p")
    :one_word => splice(tab, "why")
    :paused => {
      splice(tab, "why")
      tab.reload()
    }
    :wringing => splice(tab, "why does the moon smell")
    :start_of_lunch | :last_meal | :finished => {
      meals = ["lunch", "tea", "dinner", "midnight snack"]
      for meal in meals[..if stage == :start_of_lunch { 1 } else { 4 }] {
        soak_anything(tab)
        tab.click("On to {meal}")
      }

      if stage == :finished { soak_anything(tab) }
    }
  }

  tab.click("New day")
  expect is_asking(tab) == (stage is not :untouched | :finished)
  if is_asking(tab) { tab.click("Start a new day") }
  expect is_a_fresh_day(tab) and tab.is_focused("Hold to soak")
  first_word = tab.texts(css(".bubble"))[0]
  wait(2800ms)
  tab.press("space")
  expect absorbed(tab) == [first_word]
}

test "nothing is soaked or missed while New day asks, and Space soaks afterward" {
  tab = open_game()
  splice(tab, "why")
  while passing(tab) is not none { wait(100ms) }
  tab.key_down("space")
  tab.click("New day")
  wait(10s)
  if each(true, false) { tab.press("escape") } else { tab.press_in("Keep playing", "enter") }
  expect not is_asking(tab) and next_word(tab) == "does" and absorbed(tab) == ["why"]
  tab.key_up("space")
  tab.press("space")
  expect absorbed(tab) == ["why", "does"]
}
