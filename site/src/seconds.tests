// Taking seconds on the page.
import test_tabs { css, wait }
import ./diary { Diary }
import ./player { absorbed, open_game, pinned, scores, soak_anything, splice, standing }
import ./staging { fill_with, load_diary }

with test_tabs

test "the best helping counts, the verdict shows the latest, and a day has three seconds" {
  set_time_limit(3m)
  tab = open_game()

  // With this seed, the words that `fill_with` waits for come soon.
  load_diary(tab, Diary { seed: 22025, meal: :breakfast, wrung: [], soaked: [] })
  splice(tab, "the the")
  soak_anything(tab)
  expect tab.count(css(".marked")) == 1 and standing(tab) == ["3 left today"]
  tab.click("Seconds, please")
  expect tab.count(css(".blank")) == 5 and tab.texts(css("mark")) == ["pickle"]
  fill_with(tab, "Gran knows who sneezed loudly")
  expect standing(tab) == ["80", "2 left today"] and scores(tab) == ["80", "80"]

  tab.click("Seconds, please")
  two_words = tab.texts(css(".bubble"))[..2]
  splice(tab, two_words.join(" "))
  tab.reload()
  expect tab.texts(css("[aria-current=step] span")) == ["Breakfast"] and tab.is_visible("Resume")
  expect absorbed(tab) == two_words and scores(tab) == ["80", "80"]

  fill_with(tab, "you and I eloped again")
  for _ in 0..2 {
    expect standing(tab)
      == ["Your earlier helping still counts, for 80 points.", "50", "1 left today"]
    expect tab.texts(css(".balloon")) == ["You and I eloped again."] and scores(tab) == ["80", "80"]
    expect tab.is_enabled("Seconds, please") and tab.is_visible("Best day: 80")
    expect pinned(tab) == ["Gran knows who sneezed loudly.", "You and I eloped again."]
    tab.reload()
  }

  tab.click("On to lunch")
  fill_with(tab, "the soggy goose sneezed loudly again today")
  tab.click("Seconds, please")
  fill_with(tab, "the soggy ferret sneezed loudly again today")
  for _ in 0..2 {
    expect standing(tab)
      == ["Your earlier helping still counts, for 70 points.", "70", "0 left today"]
    expect tab.is_disabled("Seconds, please") and scores(tab) == ["80", "70", "150"]
    tab.reload()
  }

  for meal in ["tea", "dinner", "midnight snack"] {
    tab.click("On to {meal}")
    soak_anything(tab)
    expect tab.is_disabled("Seconds, please")
  }

  tab.click("Review the day")
  expect tab.texts(css(".review q"))[..2]
    == ["Gran knows who sneezed loudly.", "The soggy goose sneezed loudly again today."]
  tab.click("Start a new day")
  soak_anything(tab)
  expect standing(tab).last() == "3 left today" and tab.is_enabled("Seconds, please")
}

test "seconds are saved as they begin, and don't offer the earlier helping to the fridge again" {
  tab = open_game()
  splice(tab, "why does the moon smell")
  expect tab.is_disabled("Seconds, please")
  wait(2s)
  tab.click("Take down “Why does the moon smell?”")
  tab.click("Seconds, please")
  tab.reload()
  expect tab.count(css(".blank")) == 5 and tab.is_visible("Pause") and scores(tab) == ["50", "50"]
  splice(tab, "the the")
  soak_anything(tab)
  expect tab.count(css(".note")) == 0 and standing(tab).last() == "2 left today"
}

test "seconds can be taken by keyboard, going word by word" {
  tab = open_game()
  tab.click("Word by word")
  soak_anything(tab)
  tab.press("tab")
  expect tab.is_focused("Seconds, please")
  tab.press(each("space", "enter"))
  wait(5s)
  expect tab.is_focused("Hold to soak") and tab.count(css(".blank")) == 5
  tab.press("space")
  expect absorbed(tab) == tab.texts(css(".bubble"))[..1]
}
