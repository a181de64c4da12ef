import test_tabs { css, wait }
import ./player { open_game, splice }

with test_tabs

test "each remark has its speaker's name and color" {
  tab = open_game()
  wait(5s)
  expect tab.texts(css(".name-tag")) == ["Pip", "Dad"]
  expect tab.texts(css(".by-dad .bubble")).join(" ")
    == "those slugs betrayed the lawnmower that sulks"
  expect tab.count(css(".is-talking")) == 1 and tab.count(css(".by-dad.is-talking")) == 1
}

test "the stars and the advice follow what's in the sponge" {
  tab = open_game()
  starred = css("g:has(> .star) > .bubble")
  expect tab.texts(starred) == ["why", "does", "the", "smell", "like", "custard"]
  splice(tab, "the")
  expect tab.texts(starred) == ["moon", "custard", "slugs", "lawnmower"]
  expect tab.is_visible("Next, listen for a noun like “goose”, or an adjective like “soggy”.")
  splice(tab, "smell")
  expect tab.count(starred) == 0
  expect tab.is_visible("Oops, this one can't be saved. Fill up with anything to wring it out.")
}

test "with hints off, nothing is given away" {
  tab = open_game()
  expect tab.count(css(".star")) > 0
  tab.click("Hints")
  expect tab.count(css(".star")) == 0
  splice(tab, "the smell")
  expect tab.texts(css(".advice")) == ["There's room for 3 more."]
}
