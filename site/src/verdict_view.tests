import test_tabs { css, wait }
import ./helpers { said_in_turn }
import ./player { absorbed, follow_the_stars, is_wrung, open_game, scores, soak_anything, splice }
import ./staging { verdict_on }

with test_tabs

test "a full sponge wrings out its words, and shows how they scored" {
  tab = open_game()
  splice(tab, "custard hears the vicar")
  expect not is_wrung(tab)
  splice(tab, "ducked")
  wait(2s)
  expect tab.texts(css(".balloon")) == ["Custard hears the vicar ducked."]
  expect absorbed(tab) == ["custard", "hears", "the", "vicar", "ducked"]
  expect tab.texts(css(".who")) == ["Pip", "Mum", "Gran"]
  expect tab.texts(css(".brace")) == ["hearsay +30", "", ""]
  expect tab.texts(css(".term b")) == ["50", "30", "40", "3", "360"]
  expect tab.count(css(".is-laughing")) == 5 and tab.count(css(".marked")) == 0
}

test "a muddle is marked and explained" {
  (text, word, reason) = each(
    (
      "those slugs sulks frankly my",
      "sulks",
      "All was well until “sulks”, which can't go there in the sponge's grammar.",
    ),
    (
      "moon smell like custard those",
      "moon",
      "In the sponge's grammar, no sentence begins with “moon”.",
    ),
    (
      "the moon betrayed the that",
      "that",
      "All was well until “that”, which can't go there in the sponge's grammar.",
    ),
    (
      "does the moon smell like",
      "like",
      "The sponge filled up at “like”, with the sentence unfinished.",
    ),
    (
      "does the moon that sulks",
      "that",
      "After “that” there was room for 1 word, and the sentence needed more.",
    ),
  )
  tab = open_game()
  splice(tab, text)
  wait(2s)
  expect absorbed(tab).join(" ") == text
  expect tab.texts(css(".marked .word")) == [word] and tab.texts(css(".reason")) == [reason]
  expect tab.count(css(".is-puzzled")) == 5 and tab.count(css(".term")) == 0
}

test "Enter moves on, once the wringing is over" {
  tab = open_game()
  splice(tab, "why does the moon smell")
  tab.press("enter")
  expect tab.is_disabled("On to lunch")
  wait(2s)
  tab.press("enter")
  expect tab.count(css(".blank")) == 7 and tab.is_focused("Hold to soak")
}

test "a clause inside a clause gets a second bar, which is worth more" {
  tab = open_game()
  soak_anything(tab)
  tab.click("On to lunch")
  splice(tab, "frogs juggled while it hopes that")
  follow_the_stars(tab)
  expect tab.texts(css(".brace")) == ["why/when +30", "", "", "", "hearsay +60", "", ""]
  expect tab.texts(css(".term b"))[..2] == ["70", "90"]
}

test "the page takes a question inside a sentence, and shows it as hearsay" {
  set_time_limit(2m)
  tab = open_game()
  splice(tab, "custard hears who")
  follow_the_stars(tab)
  expect tab.texts(css(".brace"))[0] == "hearsay +30" and tab.count(css(".marked")) == 0
  expect tab.texts(css(".balloon"))[0].ends_with(".")
}

test "the heading follows the speakers and the nesting" {
  (text, people, points, heading) = each(
    ("Gran knows who sneezed loudly", 1, "80", "A sentence! Though it all came from one mouth."),
    ("Gran knows who sneezed loudly", 2, "160", "A sentence with hidden depths!"),
    ("Gran knows who sneezed loudly", 4, "320", "Magnificent. Gran needs to sit down."),
    ("you and I eloped again", 3, "150", "A sentence! Nobody remembers saying it."),
    ("you and I eloped again", 4, "200", "A sentence! The table looks guilty."),
    ("the goose sneeze loudly today", 1, "0", "Glub. That isn't a sentence."),
  )
  tab = open_game(diary: verdict_on(:breakfast, said_in_turn(text, people: Size(people))))
  expect tab.texts(css("#verdict-title")) == [heading] and scores(tab) == [points, points]
}
